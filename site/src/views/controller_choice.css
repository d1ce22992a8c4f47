.options { display: grid; flex: 1 1 13rem; gap: .6rem; margin-top: .4rem; padding: .9rem; border-radius: .6rem; background: var(--paper) }
h3, p { margin: 0 }
p { font-size: .8rem }

.option { display: grid; gap: .15rem; font-variant-numeric: tabular-nums }
.option i { height: .6rem; background: #5f87d6; transition: width .2s }
.chosen i { background: var(--harvest) }
.too-low { color: var(--muted-foreground) }
.too-low em { white-space: nowrap }
.too-low i { background: #98a2a8 }

@media (forced-colors: active) {
  .option i { background: CanvasText }
  .chosen i { background: Highlight }
}
