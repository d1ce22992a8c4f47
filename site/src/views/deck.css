.sea {
  position: relative;
  container-type: inline-size;
  overflow: clip;
  background: linear-gradient(var(--sunward), var(--glow), transparent 70%), light-dark(#1593a5, #0d5867);
}
.sea-morning { --sunward: 200deg; --glow: #ffc9b0b0 }
.sea-noon { --sunward: 270deg; --glow: #62dcd070 }
.sea-afternoon { --sunward: 340deg; --glow: #ffb347b0 }

.scene { --square: 2cqw; position: relative }

/* On a small screen, the boat is cropped so that its roof fills the width. */
@container (width < 640px) {
  .scene { --square: calc(100cqw / 30); margin: calc(-2 * var(--square)) 0 calc(-2 * var(--square)) calc(-5 * var(--square)) }
}

.roof {
  position: absolute;
  top: calc(4.5 * var(--square));
  left: calc(6 * var(--square));
  width: calc(28 * var(--square));
  overflow: visible;
  cursor: crosshair;
  touch-action: none;
  user-select: none;
}

.selection { fill: none; stroke: #f76707; stroke-width: .25 }
.tool-panels { cursor: default }
.tool-panels :global(.panel) { cursor: grab }
.cursor { pointer-events: none; fill: #fff4; stroke: #f76707; stroke-width: .12 }

.hint { position: relative; margin: 0; padding: .3rem 1rem; background: #12333f; color: #e6f4f5; font-size: .8rem; text-align: center }

.roof-keys { display: none; position: absolute; inset: 0 0 auto; margin: 0; padding: .2rem; background: #12333fe0; color: #fff; font-size: .8rem; text-align: center }
.sea:has(.roof:focus-visible) .roof-keys { display: block }
.roof:focus:not(:focus-visible) { outline: none }
