import ../samples { random_plan, random_plan_with_battery }
import ./panel { Model, Rating }

fn states(plan: Plan, wiring: Wiring) -> List<State> {
  panel_reports(plan, wiring, :noon).flat_map(report => report.chains.map(it => it.state))
}

test "each chain's state says what stops it from giving more" {
  var plan = Plan {}
  expect plan.layout.add(Panel(:compact, 0, 0)) and plan.layout.add(Panel(:large, 0, 5))
  expect states(plan, :parallel) == [:full, :full, :held, :held, :held]

  plan.paint(:noon, [Square { x: 2, y: 0 }], :light)
  expect states(plan, :separate) == [:limited, :held, :full, :full, :full]
  expect states(plan, :series) == [:bypassed, :full, :full, :full, :full]
  expect states(plan, :parallel) == [:idle, :idle, :full, :full, :full]
  expect percent_lost(plan, :series, :noon) == 17  // That's 80 W of 460 W.
}

expect percent_lost(Plan {}, :series, :noon) == 0

// 20 V isn't three times any whole number of millivolts.
fn twenty_volt_pair(first: Model, second: Model) -> Plan {
  rating = Rating { volts: 20, amps: 10, open_volts: 24, short_amps: 10.5 }
  var plan = Plan {}
  expect plan.layout.add(Panel { ..Panel(first, 0, 0), rating })
  expect plan.layout.add(Panel { ..Panel(second, 0, 6), rating })
  plan
}

test "equal labels don't hold each other back, however many chains share them" {
  plan = twenty_volt_pair(:standard, :large)
  expect states(plan, :parallel) == List.filled(5, State.full)
  expect Wiring.parallel.draws(plan.chains(:noon)).size == 1
}

test "like panels don't hold each other back when each has lost a different chain" {
  var plan = twenty_volt_pair(:large, :large)
  plan.paint(:noon, [Square { x: 0, y: 0 }, Square { x: 0, y: each(8, 10) }], :deep)
  expect states(plan, :parallel).count(state => state == :full) == 4
}

test "more shade never gives more power, and the loss is from 0 to 100%" (seed: u32, x: u8) {
  for plan in [random_plan(seed), random_plan_with_battery(seed)] {
    var darker = copy plan
    darker.paint(:noon, roof.line(roof.middle, Square { x: x % 28, y: 0 }), :deep)
    for wiring in Wiring.all {
      expect darker.power(wiring, :noon)
        <= plan.power(wiring, :noon)
        <= plan.unshaded().power(wiring, :noon)
      expect 0 <= percent_lost(plan, wiring, :noon) <= percent_lost(darker, wiring, :noon) <= 100
    }
  }
}

test "a loss too small to round to 1% still shows" {
  var plan = Plan {}
  rating = Rating { volts: 0.2, amps: 10, open_volts: 1, short_amps: 10 }
  expect plan.layout.add(Panel { ..Panel(:compact, 0, 0), rating })
  expect plan.layout.add(Panel(:large, 0, 5))
  plan.paint(:noon, [Square { x: 0, y: 0 }], :deep)
  expect percent_lost(plan, :series, :noon) == 1  // That's 1 W of 302 W.
  expect percent_lost(plan, :series, :morning) == 0
}
