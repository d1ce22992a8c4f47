import test_tabs { css, open_tab }
import ../helpers { add_panel, compact, drag, open_plan, panel_watts, point, text_of }
import ../rules/panel { Panel, Rating, Reading }
import ../rules/planning { Plan }
import ../rules/roof { Square }
import ../rules/settings { Settings }
import ../rules/wiring { Output }
import ../samples { random_plan, random_plan_with_battery }

with test_tabs

test "a sunlit panel says when another holds it back" {
  tab = open_tab("/")
  tab.click("Clear noon")
  tab.click("Light")
  drag(tab, [(5, 0), (5, 17)])
  expect tab.texts(css(".why"))[1] == "It could give more, but another panel sets the current."
  add_panel(tab, compact)
  tab.type("Wiring in the diagram", "Parallel")
  expect tab.texts(css(".sum"))[1] == "#2 gives 160 W (16 V × 10 A)"
  expect tab.texts(css(".why"))[1] == "It could give more, but another panel sets the voltage."
}

test "a panel with two causes gives both" {
  tab = open_tab("/")
  tab.click("Clear noon")
  tab.click("Light")
  drag(tab, [(5, 0), (5, 17)])
  tab.click("Deep")
  drag(tab, [(6, 3), (16, 3)])
  expect tab.texts(css(".why"))[..2] == [
    "The current skips 1 chain that can't carry 7 A. Its darkest working cell lets only 7 A through.",
    "The current skips 1 chain that can't carry 7 A. It could give more, but another panel sets the current.",
  ]
}

test "in parallel, a dark cell is named even if its panel has a little voltage to spare" {
  rating = Rating { volts: 18.1, amps: 10, open_volts: 22, short_amps: 10.5 }
  var plan = Plan {}
  expect plan.layout.add(Panel { ..Panel(:standard, 0, 0), rating })
  expect plan.layout.add(Panel(:standard, 0, 6)) and plan.layout.add(Panel(:standard, 0, 12))
  plan.paint(:noon, [Square { x: 3, y: 0 }], :deep)
  tab = open_plan(plan)
  tab.click(css(".wiring-parallel"))
  expect tab.texts(css(".sum strong")) == ["#1 gives 18 W", "#2 gives 180 W", "#3 gives 180 W"]
  expect tab.texts(css(".why"))[0]
    == "Its darkest working cell lets only 1 A through. It could give more, but another panel sets the voltage."
  point(tab, (3, 0))
  expect text_of(tab, ".hint") == "Deep shade here. Chain 1 of #1: limited by its darkest cell."
}

test "a panel that can't reach the shared voltage says so, on the roof and in the diagram" {
  var plan = Plan {}
  expect plan.layout.add(Panel(:compact, 0, 0)) and plan.layout.add(Panel(:large, 0, 5))
  plan.paint(:noon, [Square { x: 2, y: 0 }], :light)
  tab = open_plan(plan)
  expect not tab.is_visible("Voltage too low")
  tab.click(css(".wiring-parallel"))
  expect tab.is_visible("Voltage too low") and panel_watts(tab) == [0, 300]
  expect tab.texts(css(".why"))[0] == "It can't reach the voltage that the others work at."
}

test "a lone panel that has to keep its dark chain names the battery, unless it's stepped up" {
  var plan = Plan { settings: Settings { battery: :twelve } }
  expect plan.layout.add(Panel(:standard, 0, 0))
  plan.paint(:noon, [Square { x: 0, y: 0 }], :deep)
  tab = open_plan(plan)
  dark = "Its darkest working cell lets only 1 A through."
  expect text_of(tab, ".why")
    == "{dark} Skipping the dark chain would leave less than the battery's 15 V."
  tab.click(css(".wiring-parallel"))
  expect text_of(tab, ".why")
    == "{dark} It would give more at 9 V, but that's less than the battery's 15 V."
  tab.click(css(".wiring-separate"))
  expect text_of(tab, ".why") == "The current skips 1 chain that can't carry 10 A."
}

test "a weak panel's chains aren't called dark" {
  var plan = Plan { settings: Settings { battery: :twenty_four } }
  rating = Rating { volts: 18, amps: 2, open_volts: 22, short_amps: 2.1 }
  expect plan.layout.add(Panel(:standard, 0, 0))
  expect plan.layout.add(Panel { ..Panel(:standard, 0, 6), rating })
  expect open_plan(plan).texts(css(".why")) == [
    "It could give more, but another panel sets the current. Skipping the weaker chains would leave less than the battery's 30 V.",
    "Every chain is at full power.",
  ]
}

test "a panel that reaches the least voltage, but not the shared one, gives both causes" {
  // The three give 496 W at 16 V, 352 W at 32 V and 400 W at 40 V.
  var plan = Plan { settings: Settings { battery: :twenty_four } }
  for (y, volts, amps) in [
    (0, Reading(16), Reading(20)), (5, Reading(32), Reading(1)), (10, Reading(40), Reading(10)),
  ] {
    rating = Rating { volts, amps, open_volts: 50, short_amps: 20 }
    expect plan.layout.add(Panel { ..Panel(:standard, 0, y), rating })
  }

  tab = open_plan(plan)
  tab.click(css(".wiring-parallel"))
  expect tab.texts(css(".why")) == [
    "It can't reach the 30 V that the battery needs.",
    "It can't reach the voltage that the others work at. It would give more at 16 V, but that's less than the battery's 30 V.",
    "Every chain is at full power.",
  ]
}

// It's at one chain's limit, and gives all the voltage of the chains that can carry that.
fn is_flat_out(output: Output) -> Bool {
  working = output.chains.filter(chain => chain.limit >= output.milliamps)
  working.any(chain => chain.limit == output.milliamps)
    and working.sum(chain => chain.voltage) == output.voltage
}

// The sentence for each panel at noon.
fn reasons(plan: Plan, wiring: Wiring) -> List<Text> {
  least = plan.settings.least_voltage()
  explain.panel_reports(plan, wiring, :noon).map(report => reason(report, wiring, least))
}

test "a panel's sentence names its dark cell, and blames another only if it should" (seed: u32) {
  for plan in [random_plan(seed), random_plan_with_battery(seed)] {
    for wiring in Wiring.all {
      reports = explain.panel_reports(plan, wiring, :noon)
      for i, said in reasons(plan, wiring) {
        (report, output) = (reports[i], reports[i].output)
        is_at_a_dark_cells_limit = output.milliamps < report.sunlit_milliamps
          and output.chains.any(chain => chain.limit == output.milliamps)
        expect said.contains("Its darkest working cell") == is_at_a_dark_cells_limit
        if said.contains("It could give more, but another panel sets") {
          expect output.power() < Wiring.separate.power([output.chains], 0)
          expect reports.any(other => other.number != report.number and is_flat_out(other.output))
        }

        if said.contains("the others work at") {
          expect reports.any(other => other.output.power() > 0)
        }
      }
    }
  }
}

test "a panel's sentence names the battery just when that costs it power" (seed: u32) {
  (plan, without) = (random_plan_with_battery(seed), random_plan(seed))
  for wiring in Wiring.all {
    expect not reasons(without, wiring).any(said => said.contains("battery"))
    (outputs, free) = (plan.outputs(wiring, :noon), without.outputs(wiring, :noon))
    for i, said in reasons(plan, wiring) {
      labels = plan.layout.panels.map(panel => panel.rating.volts.units)
      reach = if wiring == :series { labels.sum() } else { labels[i] }
      is_short = wiring != :separate and reach < [1500, 3000, 6000][seed % 3]
      expect said.ends_with("that the battery needs.") == is_short
      expect said.contains("battery") == (is_short or outputs[i].power() < free[i].power())
      if said.contains("less than the battery's") {
        strongest = wiring.draws(plan.chains(:noon))[0]
        expect strongest.voltage < plan.settings.least_voltage()
      }
    }
  }
}
