.frame { fill: #9bb0d6; stroke: #14232e; stroke-width: .14 }
.rim { fill: none; stroke: #f1f4f7; stroke-width: .14 }
.cells { fill: var(--cell); stroke: var(--cell); stroke-width: .2; stroke-linejoin: round }

/* A chain that gives nothing goes gray, which shows how far one dark cell reaches. */
.bypassed, .idle { --cell: #667085 }

.shade { fill: var(--shadow) }
.shade-light { opacity: .36 }
.shade-medium { opacity: .66 }
.shade-deep { opacity: .94 }

/* Each state has its own pattern and pace, so that color isn't the only sign of it. */
.wire { fill: none; stroke-width: .13; stroke-linecap: round; stroke-linejoin: round; animation: flow var(--pace, 0s) linear infinite }
.full .wire { --pace: .8s; stroke: var(--power); stroke-width: .17; stroke-dasharray: .72 .28 }
.limited .wire { --pace: 2.4s; stroke: #ff9b54; stroke-dasharray: .2 .3 }
.held .wire { --pace: 2.4s; stroke: #c5f6fa; stroke-dasharray: .4 .6 }
:is(.bypassed, .idle) .wire { stroke: #ffffff70; stroke-width: .06 }
.idle .wire { stroke-dasharray: .05 .2 }

@keyframes flow { to { stroke-dashoffset: -1 } }
@media (prefers-reduced-motion: reduce) { .wire { animation: none } }

.darkest { fill: none; stroke: #fff; stroke-width: .08 }
.diode { fill: var(--cell); stroke: #ffffff90; stroke-width: .05; stroke-linecap: round; stroke-linejoin: round }
.bypassed .diode { fill: #ff8fab; stroke: #ff8fab; stroke-width: .17 }

.tag rect { fill: #14232e }
.tag text { fill: #fff; font-size: .68px; font-weight: 600; text-anchor: middle; text-rendering: geometricPrecision }

.legend {
  display: flex;
  flex-wrap: wrap;
  gap: .3rem 1.1rem;
  margin: 0;
  padding: 0;
  color: var(--muted-foreground);
  font-size: .8rem;
}
.legend li { display: flex; gap: .4rem; align-items: center; margin: 0 }
.legend svg { width: 1.8rem; border-radius: .2rem; background: var(--cell) }
