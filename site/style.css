@import "stet/look";

@palette { color: #0b7285 }

:root {
  --font-heading: "Iowan Old Style", Charter, Georgia, "Liberation Serif", serif;
  --paper: light-dark(#f7f4ec, #0e171b);
  --cell: #2f63c8;
  --shadow: #070b1c;
}

html, body { background: var(--paper) }

main {
  display: grid;
  grid-template-columns: minmax(0, 1fr) 22.5rem;
  gap: 1rem 1.25rem;
  max-width: 88rem;
  margin-inline: auto;
  padding: 1rem 1.5rem 3rem;
}

h1 { font-size: 1.9rem }
h2 { font-size: 1.35rem }

.masthead { grid-column: 1 / -1; display: flex; flex-wrap: wrap; gap: .5rem; align-items: center }
.masthead hgroup { margin-inline-end: auto }

.bench { border: 1px solid var(--border); border-radius: .9rem; background: var(--card) }
.bench [role=tablist] { gap: 0; margin: 0; border: 0 }
.bench [role=tab] { flex: 1; justify-content: center; min-height: 2.75rem }
.bench [role=tabpanel] { margin: 0; padding: 0 }

@media (width < 64rem) {
  main { grid-template-columns: minmax(0, 1fr); padding-inline: .6rem }
}
