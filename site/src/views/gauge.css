.gauge { flex: none; width: clamp(7.5rem, 30vw, 9.75rem); border-radius: .4rem; background: #16294f }
.sunlit { fill: var(--shadow) }
.limit { fill: #5f87d6 }
.taken { fill: var(--power) }
.level { stroke: #fff; stroke-width: 2 }
.diode { fill: #ff8fab; stroke: #ff8fab; stroke-width: 2.5; stroke-linejoin: round }
rect { transition: y .25s, height .25s, width .25s }
text { fill: #dbe6fb; font-size: 11px; text-anchor: middle }
