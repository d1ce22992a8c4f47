.toolbar { display: flex; flex-wrap: wrap; gap: .5rem; align-items: center; padding: .55rem .75rem; border-bottom: 1px solid var(--border) }
.toolbar label { margin: 0 }
.end { margin-inline-start: auto }
.swatch { width: .75rem; height: .75rem; border-radius: .2rem; background: light-dark(var(--shadow), #8fa3c7) }

@media (width < 30rem) {
  .toolbar { gap: .4rem; padding-inline: .5rem }
  .segmented:first-child { flex: 100% }
  .segmented:first-child button { flex: 1 }
  .toolbar :global(button), .toolbar label { gap: .25rem; padding-inline: .3rem; font-size: .75rem }
}
