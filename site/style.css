@import "stet/look";

@palette { color: #0b7285 }

:root {
  --font-heading: "Iowan Old Style", Charter, Georgia, "Liberation Serif", serif;
  --paper: light-dark(#f7f4ec, #0e171b);
  --cell: #2a5bbd;
  --power: #ffd43b;
  --harvest: #f2b21b;
  --shadow: #070b1c;
}

html, body { background: var(--paper) }

main {
  display: grid;
  grid-template-columns: minmax(0, 1fr) 22.5rem;
  gap: 1rem 1.25rem;
  max-width: 88rem;
  margin-inline: auto;
  padding: 1rem 1.5rem 3rem;
}

h1 { font-size: 1.9rem }
h2 { font-family: var(--font-heading); font-size: 1.35rem }

.masthead { grid-column: 1 / -1; display: flex; flex-wrap: wrap; gap: .5rem; align-items: center }
.masthead hgroup { margin-inline-end: auto }
.masthead .alert { flex: 100%; margin: 0 }

.sheet { padding: 1rem; border: 1px solid var(--border); border-radius: .9rem; background: var(--card) }
main > .sheet { grid-column: 1 }
details.sheet { padding-block: .25rem }
.sheet > p { margin-block: .5rem .75rem }

aside { display: grid; gap: .7rem; align-self: start }

/* The padding keeps a card's ring whole when the column scrolls. */
@media (width >= 64rem) {
  aside { grid-area: 2 / 2 / span 4; grid-auto-rows: max-content; margin-inline: -.3rem; padding-inline: .3rem }
}

/* The side column stays in sight, where the window is tall enough.
   Sentences come and go as a number is typed, so it scrolls if they make it too tall, rather than come unstuck. */
@media (width >= 64rem) and (height >= 44rem) {
  aside { position: sticky; top: 1rem; max-height: calc(100vh - 1rem); overflow-y: auto }
}

/* A battery adds to the cards and the fields, so the column then needs a taller window to stick. */
@media (height < 53rem) {
  aside.has-battery { position: static; max-height: none; overflow-y: visible }
}

/* A lesson's button, which has nothing to do. */
.toast button:empty { display: none }

.fields { display: grid; grid-template-columns: repeat(2, minmax(0, 1fr)); gap: .6rem .75rem; align-items: end }
.fields label { margin: 0; font-size: .8rem }

@media (width < 64rem) {
  main { grid-template-columns: minmax(0, 1fr); padding-inline: .6rem }
}
