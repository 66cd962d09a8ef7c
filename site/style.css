@import "stet/look";

@palette { color: #2f6f68; gray: warm }

:root {
  --radius: 0.7rem;
  --font-size: 15px;
  --font-heading: "Iowan Old Style", "Palatino Linotype", Palatino, Georgia, serif;
  --paper: light-dark(#fffcf6, #232230);
  --line: light-dark(#e8dcc8, #3a384b);
}

/* Each kind of care has one color, wherever it's drawn. */
.meal { --care: light-dark(#cf5a24, #f59a62); }
.walk { --care: light-dark(#35875a, #6fcb97); }
.bedtime { --care: light-dark(#6559c4, #a9a0f5); }

body { background: light-dark(#f7efe1, #171622); }
h1, h2 { font-family: var(--font-heading); }

.page { max-width: 76rem; margin-inline: auto; padding: 1rem clamp(0.6rem, 3vw, 1.5rem) 3rem; }

.masthead { display: flex; flex-wrap: wrap; gap: 0.5rem; align-items: center; margin-bottom: 1rem; }
.masthead hgroup { margin-inline-end: auto; }
.masthead h1 { font-size: 1.8rem; line-height: 1.1; }
.masthead p { margin: 0; color: var(--muted-foreground); }

.panel {
  min-width: 0;
  padding: 1.1rem 1.25rem;
  border: 1px solid var(--line);
  border-radius: 1.25rem;
  background: var(--paper);
}
.panel h2 { font-size: 1.25rem; }
