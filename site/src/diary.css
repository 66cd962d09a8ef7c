.diary { margin-top: 1rem; }
summary { padding: 0; font-family: var(--font-heading); font-size: 1.25rem; font-weight: 700; }
summary small { color: var(--muted-foreground); font: 0.9rem var(--font-sans); }
