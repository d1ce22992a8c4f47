// Boats to start from.
import ./panel { Panel }
import ./planning { Plan }
import ./roof { Square }

fn with_panels(panels: [Panel]) -> Plan {
  var plan = Plan {}
  for panel in panels {
    if not plan.layout.add(panel) { panic("an example's panels fit") }
  }

  plan
}

fn stripe(from: (Int, Int), to: (Int, Int)) -> List<Square> {
  roof.line(Square { x: from.0, y: from.1 }, Square { x: to.0, y: to.1 })
}

pub fn one_rope() -> Plan {
  var plan = with_panels([
    Panel(:standard, 4, 3), Panel(:standard, 14, 3), Panel(:standard, 4, 11),
    Panel(:standard, 14, 11),
  ])
  plan.paint(:morning, stripe((25, 0), (8, 17)), :medium)
  plan.paint(:noon, stripe((11, 0), (6, 17)), :medium)
  plan.paint(:afternoon, stripe((27, 11), (0, 12)), :medium)
  plan
}
