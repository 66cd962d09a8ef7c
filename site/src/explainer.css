p { margin-top: 0.6rem; color: var(--muted-foreground); font-size: 0.9rem; }
b { color: var(--foreground); }
