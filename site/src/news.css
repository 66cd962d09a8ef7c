.news { padding: 0.75rem 1.25rem; border-top: 1px solid var(--line); }
p { flex: 1 1 16rem; overflow-wrap: anywhere; }
