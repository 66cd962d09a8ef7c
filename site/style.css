@import "stet/look";

@palette { color: #2f6f68; gray: warm }

:root {
  --radius: 0.7rem;
  --font-size: 15px;
  --font-heading: "Iowan Old Style", "Palatino Linotype", Palatino, Georgia, serif;
  --backdrop: #f7efe1;
  --paper: #fffcf6;
  --line: #e8dcc8;
}

/* Each kind of care has one color wherever it's drawn, and a brighter one for dark grounds. */
.meal { --care: #cf5a24; --bright-care: #f59a62; }
.walk { --care: #35875a; --bright-care: #6fcb97; }
.bedtime { --care: #6559c4; --bright-care: #a9a0f5; }

@media (prefers-color-scheme: dark) {
  :root { --backdrop: #171622; --paper: #232230; --line: #3a384b; }
  .meal, .walk, .bedtime { --care: var(--bright-care); }
}

html, body { background: var(--backdrop); }
h1, h2 { font-family: var(--font-heading); }

.page { max-width: 76rem; margin-inline: auto; padding: 1rem clamp(0.6rem, 3vw, 1.5rem) 3rem; }

.masthead { display: flex; flex-wrap: wrap; gap: 0.5rem; align-items: center; margin-bottom: 1rem; }
.masthead hgroup { margin-inline-end: auto; }
.masthead h1 { font-size: 1.8rem; line-height: 1.1; }
.masthead p { margin: 0; color: var(--muted-foreground); }

.panel {
  min-width: 0;
  padding: 1.1rem 1.25rem;
  border: 1px solid var(--line);
  border-radius: 1.25rem;
  background: var(--paper);
}
.panel h2 { font-size: 1.25rem; }

.board { display: grid; grid-template: auto 1fr / minmax(0, 1fr) 25.5rem; gap: 1rem; }
.beside { display: grid; grid-row: span 2; grid-template-rows: 1fr auto; gap: 1rem; }

@media (max-width: 60rem) {
  .board { grid-template: auto / minmax(0, 1fr); }
  .beside { display: contents; }
  .beside > :last-child { order: 1; }
}

.alert { margin-bottom: 1rem; }
