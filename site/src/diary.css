.diary { margin-top: 1rem; }
.diary :global(:is(tr, th, td)) { --row-background: var(--paper); background: var(--paper); }
.pages { margin-top: 0.75rem; }
summary { padding: 0; font-family: var(--font-heading); font-size: 1.25rem; font-weight: 700; }
summary small { color: var(--muted-foreground); font: 0.9rem var(--font-sans); }
