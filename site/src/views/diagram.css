header { display: flex; flex-wrap: wrap; gap: .5rem; align-items: center }
h2 { margin: 0 auto 0 0 }
select { width: auto }

.circuit { display: flex; flex-wrap: wrap; gap: 1rem; align-items: start }
ol { flex: 99 1 28rem; margin: 0; padding: 0 }
li { display: flex; align-items: center; min-height: 5.75rem; margin: 0 }
li p { flex: 1; margin: 0 0 0 1rem }
.why, .unused { display: block }
.unused b { white-space: nowrap }

.wires { position: relative; flex: none; align-self: stretch; width: clamp(1.6rem, 6vw, 4rem) }
.wires svg { position: absolute; width: 100%; height: 100% }
.wires path { fill: none; stroke-width: 3; stroke-linejoin: round; vector-effect: non-scaling-stroke }
.negative { stroke: light-dark(#33444f, #a9b8c2) }
.positive { stroke: #e03131 }

.controller, .battery { flex: none; align-self: stretch; margin: .4rem 0; border-radius: .4rem }
.controller { padding: .1rem .3rem; background: #0b7285; color: #fff; font-size: .72rem; text-align: center; writing-mode: vertical-rl; rotate: 180deg }
.battery { display: flex; gap: .3rem; align-items: center; padding-inline: .8rem; background: #12333f; color: var(--power); font-size: 1.75rem }

@media (width < 40rem) {
  li p { margin: .3rem 0 .3rem .6rem; font-size: .78rem; line-height: 1.3 }
}

@media (forced-colors: active) {
  .controller, .battery { border: 1px solid }
}
