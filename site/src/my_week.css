:global(dialog.my-week) { width: 52rem; }

.columns { --column-width: 17rem; --gap: 1.5rem 2.5rem; align-items: start; }
h3 { font-size: 1.05rem; }

.days { display: grid; grid-template-columns: repeat(auto-fill, minmax(7.5rem, 1fr)); }
.dates { display: grid; grid-template-columns: repeat(auto-fit, minmax(9.5rem, 1fr)); }
small { display: block; color: var(--muted-foreground); }

footer { flex-wrap: nowrap; align-items: center; }
footer p { flex: 1; margin: 0; }
footer button { flex: none; }

.marks p { margin: 0; white-space: normal; }
