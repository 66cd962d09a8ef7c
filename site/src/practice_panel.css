.practice { display: flex; flex-direction: column; gap: 0.5rem; margin-bottom: 1rem; padding-block: 0.75rem; }

.blurb { flex: 1 1 16rem; color: var(--muted-foreground); }
.play { width: 6.2rem; }
.date { display: grid; width: 11rem; font-variant-numeric: tabular-nums; line-height: 1.2; }
.date small { color: var(--muted-foreground); }
.skips { display: flex; gap: 0.3rem; }
input { flex: 1 1 12rem; width: auto; }

@media (max-width: 36rem) {
  .practice { padding-inline: 0.75rem; }
  .segmented { flex-wrap: wrap; max-width: 100%; }
  .segmented button { padding-inline: 0.4rem; font-size: 0.85rem; }
}
