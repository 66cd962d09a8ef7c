.den { position: relative; padding: 0; overflow: hidden; }
.tools { position: absolute; top: 0.6rem; right: 0.6rem; display: flex; gap: 0.35rem; }

.story { padding: 1rem 1.25rem 0; }
.story h2 { font-size: 1.5rem; overflow-wrap: anywhere; }

/* There's always room for the longest sentence, so that the buttons stay where they are. */
.story p { min-height: 2lh; margin-top: 0.15rem; color: var(--muted-foreground); }

.cares {
  display: grid;
  grid-template-columns: repeat(3, 1fr);
  gap: 0.75rem;
  padding: 0.25rem 1.25rem 1.25rem;
}

.care {
  display: grid;
  grid-template-columns: auto 1fr;
  gap: 0 0.75rem;
  align-items: center;
  padding: 0.65rem 0.9rem;
  border: 2px solid color-mix(in srgb, var(--care) 35%, transparent);
  border-radius: 1rem;
  background: color-mix(in srgb, var(--care) 10%, var(--paper));
  line-height: 1.25;
  text-align: start;
  transition: background-color 0.15s, box-shadow 0.3s;
}
.care:hover { background: color-mix(in srgb, var(--care) 20%, var(--paper)); }
.care.wanted {
  border-color: var(--care);
  box-shadow: 0 0 0 4px color-mix(in srgb, var(--care) 25%, transparent);
}
.care b { font-size: 1.05rem; }
.care small { color: var(--muted-foreground); }

.care-icon {
  display: inline-grid;
  flex: none;
  place-items: center;
  width: 1.9em;
  height: 1.9em;
  border-radius: 50%;
  background: var(--care);
  color: var(--paper);
}
.care .care-icon { grid-row: span 2; font-size: 1.3rem; }

@media (max-width: 36rem) {
  .tools { inset: 0.4rem auto auto 0.4rem; flex-direction: column; }
  .story h2 { font-size: 1.15rem; }
  .story p { min-height: 3lh; }
  .cares { gap: 0.5rem; padding-inline: 0.75rem; }
  .care { grid-template-columns: 1fr; justify-items: center; padding-inline: 0; }
  .care .care-icon { margin-bottom: 0.25rem; }
}
