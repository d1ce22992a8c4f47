fn states(plan: Plan, wiring: Wiring) -> List<State> {
  panel_reports(plan, wiring, :noon).flat_map(report => report.chains.map(it => it.state))
}

test "each chain's state says what stops it from giving more" {
  var plan = Plan {}
  expect plan.layout.add(Panel(:compact, 0, 0)) and plan.layout.add(Panel(:large, 0, 5))
  expect states(plan, :parallel) == [:full, :full, :held, :held, :held]

  plan.paint(:noon, [Square { x: 2, y: 0 }], :light)
  expect states(plan, :separate) == [:limited, :held, :full, :full, :full]
  expect states(plan, :series) == [:bypassed, :full, :full, :full, :full]
  expect states(plan, :parallel) == [:idle, :idle, :full, :full, :full]
  expect percent_lost(plan, :series, :noon) == 17  // That's 80 W of 460 W.
}

expect percent_lost(Plan {}, :series, :noon) == 0
