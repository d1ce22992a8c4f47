.toolbar { display: flex; flex-wrap: wrap; gap: .5rem; align-items: center; padding: .55rem .75rem; border-bottom: 1px solid var(--border) }
.toolbar label { margin: 0 }
.end { margin-inline-start: auto }
.swatch { width: .75rem; height: .75rem; border-radius: .2rem; background: light-dark(var(--shadow), #8fa3c7) }
