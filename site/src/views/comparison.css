.comparison { display: grid; gap: .45rem }

.wiring {
  display: grid;
  grid-template-columns: minmax(0, 1fr);
  gap: .35rem;
  padding: .55rem .9rem;
  border: 1px solid var(--border);
  border-radius: .7rem;
  background: var(--card);
  cursor: pointer;
}
.wiring:hover { border-color: var(--primary-text) }
.wiring[aria-pressed=true] { border-color: var(--primary-text); box-shadow: 0 0 0 1.5px var(--primary-text) }

/* A dot like a radio button's shows which wiring is on the boat. */
.wiring strong { display: flex; gap: .45rem; align-items: center }
.wiring strong::before { content: ""; flex: none; width: .85rem; height: .85rem; border: 1.5px solid var(--muted-foreground); border-radius: 50% }
.wiring[aria-pressed=true] strong::before { border: .27rem solid var(--primary-text) }

.line { display: flex; flex-wrap: wrap; justify-content: space-between; align-items: center; gap: .5rem; min-height: 1.3rem }
.energy, .amp-hours, .covered { font-size: .8rem; font-variant-numeric: tabular-nums }
.amp-hours { margin-inline-end: auto }
.more-panels, .diodes, .step-up { font-size: .75rem; line-height: 1.3 }

.bar { position: relative; height: .75rem; background: var(--muted) }
.bar i { position: absolute; inset-block: 0; left: 0; transition: width .2s, left .2s }
.bar .need { inset-block: -.2rem }
.gained { background: var(--harvest) }
.unsafe .gained { background: #98a2a8 }
.possible { background: repeating-linear-gradient(135deg, #8795a1aa 0 1.5px, transparent 0 5px) }
.need { width: 2px; background: var(--foreground) }

.key { display: flex; justify-content: center; gap: 1rem; margin: 0; color: var(--muted-foreground); font-size: .75rem }
.key span { display: flex; gap: .35rem; align-items: center }
.key i { height: .75rem }
.key i:not(.need) { width: .75rem }

/* A contrast theme drops backgrounds and shadows, and Stet's look gives a pressed button the text color for a highlight. */
@media (forced-colors: active) {
  .wiring[aria-pressed=true] { forced-color-adjust: none; border-color: Highlight; box-shadow: 0 0 0 3px Highlight; background: ButtonFace; color: ButtonText }
  .wiring[aria-pressed=true] > * { forced-color-adjust: auto }
  .wiring[aria-pressed=true] strong::before { border-color: Highlight }

  .bar { outline: 1px solid CanvasText }
  .bar i, .key i { forced-color-adjust: none }
  .gained, .unsafe .gained { background: linear-gradient(Highlight 0 0) Canvas }
  .possible { background: repeating-linear-gradient(135deg, CanvasText 0 1.5px, Canvas 0 5px) }
  .need { width: 3px; background: CanvasText; box-shadow: 0 0 0 2px Canvas }
}
