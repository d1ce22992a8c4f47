.toolbar { display: flex; flex-wrap: wrap; gap: .5rem; align-items: center; padding: .55rem .75rem; border-bottom: 1px solid var(--border) }
.toolbar label { margin: 0 }
.end { margin-inline-start: auto }
.swatch { display: grid; width: .75rem; height: .75rem; overflow: clip; border-radius: .2rem }
.swatch i { background: light-dark(var(--shadow), #8fa3c7) }

/* The frame keeps the faintest shade plain to see, on a button that's pressed or not. */
@media (forced-colors: active) {
  .swatch { outline: 1px solid; background: Canvas }
  .swatch i { background: CanvasText }
}

@media (width < 30rem) {
  .toolbar { gap: .4rem; padding-inline: .5rem }
  .segmented:first-child { flex: 100% }
  .segmented:first-child button { flex: 1 }
  .toolbar :global(button), .toolbar label { gap: .25rem; padding-inline: .3rem; font-size: .75rem }
}
