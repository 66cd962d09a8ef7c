.days { display: grid; grid-template-columns: repeat(auto-fill, minmax(7.5rem, 1fr)); }
label small { display: block; }

footer { flex-wrap: nowrap; align-items: center; }
footer p { flex: 1; margin: 0; }
