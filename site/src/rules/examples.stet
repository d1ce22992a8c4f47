// Boats to start from, each with one thing to show. `wiring` is the one that shows it best.
import ./panel { Panel }
import ./planning { Plan }
import ./roof { Area, Square }
import ./shading { Time }
import ./wiring { Wiring }

pub table Example | label: Str        | wiring: Wiring | lesson: Str {
  one_rope        | "One rope"        | :series        | "One dark cell in each chain is enough to stop a panel."
  along_or_across | "Along or across" | :separate      | "The same rope darkens one chain of #1, but all of #2's. Try turning #2."
  boom            | "Under the boom"  | :parallel      | "Each shaded panel needs its dark chain to keep up the voltage. Compare the wirings."
  awning          | "A thin awning"   | :series        | "Two dim panels hold back the two in full sun. Compare the wirings."
  odd_panels      | "Odd panels"      | :parallel      | "Even with no shade, panels of different voltages hold each other back."
  bare            | "A bare roof"     | :series        | "Choose Panels to lay out your own."
}

pub fn Example.plan(self) -> Plan {
  match self {
    :one_rope => one_rope()
    :along_or_across => along_or_across()
    :boom => boom()
    :awning => awning()
    :odd_panels =>
      with_panels([Panel(:compact, 4, 4), Panel(:standard, 3, 10), Panel(:large, 15, 6)])
    :bare => Plan {}
  }
}

// Its panels or its shade are the skipper's own, so no example could bring them back.
pub fn is_own_work(plan: Plan) -> Bool {
  Example.all.all(example => Plan { ..example.plan(), settings: plan.settings } != plan)
}

pub fn one_rope() -> Plan {
  var plan = four_panels()
  plan.paint(:morning, stripe((25, 0), (8, 17)), :medium)
  plan.paint(:noon, stripe((11, 0), (6, 17)), :medium)
  plan.paint(:afternoon, stripe((27, 11), (0, 12)), :medium)
  plan
}

fn along_or_across() -> Plan {
  var plan = with_panels([Panel(:large, 3, 6), Panel(:large, 18, 4, is_turned: true)])
  for i, time in Time.all {
    plan.paint(time, stripe((0, 6 + 2 * i), (27, 6 + 2 * i)), :deep)
  }

  plan
}

fn boom() -> Plan {
  var plan = four_panels()
  for (time, tip) in [(Time.morning, 2), (Time.noon, 6), (Time.afternoon, 13)] {
    for edge in -1..=1 {
      plan.paint(time, stripe((27, 8 + edge), (2, tip + edge)), :deep)
    }
  }

  plan
}

fn awning() -> Plan {
  var plan = four_panels()
  for (time, right) in [(Time.morning, 3), (Time.noon, 7), (Time.afternoon, 12)] {
    plan.paint(time, Area { ..roof.whole, right }.squares(), :light)
  }

  plan
}

fn four_panels() -> Plan {
  with_panels([
    Panel(:standard, 4, 3), Panel(:standard, 14, 3), Panel(:standard, 4, 11),
    Panel(:standard, 14, 11),
  ])
}

fn with_panels(panels: [Panel]) -> Plan {
  var plan = Plan {}
  for panel in panels {
    if not plan.layout.add(panel) { panic("an example's panels fit") }
  }

  plan
}

fn stripe(from: (Int, Int), to: (Int, Int)) -> List<Square> {
  roof.line(Square { x: from.0, y: from.1 }, Square { x: to.0, y: to.1 })
}
