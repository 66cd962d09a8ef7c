h2 { overflow-wrap: anywhere; }

.week { margin-top: 0.5rem; color: var(--muted-foreground); font-size: 0.9rem; }
.week b { display: inline-block; color: var(--foreground); }

.legend {
  display: flex;
  flex-wrap: wrap;
  gap: 0 0.9rem;
  justify-content: center;
  margin-block: 0.6rem;
  color: var(--muted-foreground);
  font-size: 0.8rem;
}
.legend i { display: inline-block; width: 1.1em; height: 0.7em; margin-inline-end: 0.35em; }
.solid { background: currentColor; }
.striped { background: repeating-linear-gradient(90deg, currentColor 0 1px, transparent 1px 3px); }

.nothing { margin-top: 1.25rem; color: var(--muted-foreground); text-align: center; }

ul { margin: 0; padding: 0; list-style: none; }
li {
  display: grid;
  grid-template-columns: auto 4.8em 4.6em 1fr;
  gap: 0.5rem;
  align-items: center;
  margin: 0;
  padding-block: 0.25rem;
  border-top: 1px solid var(--line);
}
li small { color: var(--muted-foreground); text-align: end; }

.hunches { color: var(--muted-foreground); }
.hunches b { font-weight: 400; }
.hunches :global(.care-icon) { border: 1.5px dashed; background: none; color: var(--care); }
