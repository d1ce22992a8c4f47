import test_tabs { BrowserTab, css, open_tab }
import ../helpers { add_panel, compact, drag, numbers, open_plan, point, text_of }
import ../rules/panel { Panel, Rating }
import ../rules/roof { Square }
import ../rules/wiring { Output }
import ../samples { Sample, random_plan, random_plan_with_battery, sample_count }

with test_tabs

// The width and height of a bar for the first panel's first chain. A full one is 66 by 52.
fn first_bar(tab: BrowserTab, kind: Str) -> List<F64?> {
  bar = css("li:first-child .gauge g:first-of-type .{kind}")
  ["width", "height"].map(side => (try tab.attribute(bar, side)).to_float())
}

test "in series, the current skips the panels under the rope" {
  tab = open_tab("/")
  expect tab.texts(css(".sum"))[..2]
    == ["#1 gives 0 W (0 V × 10 A)", "#2 gives 180 W (18 V × 10 A)"]
  expect tab.texts(css(".why"))[..2] == [
    "No chain can carry 10 A, so the current skips the whole panel.",
    "Every chain is at full power.",
  ]
  expect tab.texts(css(".gauge text"))[..4] == ["4 A", "4 A", "10 A", "10 A"]
  expect first_bar(tab, "limit") == [66.0, 20.8] and first_bar(tab, "taken")[0] == 0.0
  expect (tab.count(css(".gauge .diode")), tab.count(css(".controller"))) == (4, 1)
  expect text_of(tab, ".total strong") == "360 W"
}

test "separately, the shaded panels keep working at a lower current" {
  tab = open_tab("/")
  tab.type("Wiring in the diagram", "Separate controllers")
  expect tab.texts(css(".why"))[0] == "Its darkest working cell lets only 4 A through."
  expect first_bar(tab, "taken") == [66.0, 20.8] and first_bar(tab, "sunlit") == [66.0, 52.0]
  expect tab.attribute(css("li:first-child .level"), "d")?.starts_with("M0 41.2h") == true
  expect (tab.count(css(".gauge .diode")), tab.count(css(".controller"))) == (0, 4)
  expect text_of(tab, ".total strong") == "504 W"
  tab.type("Time in the diagram", "in the afternoon")
  expect tab.texts(css(".why"))[2] == "The current skips 1 chain that can't carry 5 A."
  expect first_bar(tab, "taken") == [66.0, 52.0]
}

test "a sunlit panel says when another holds it back" {
  tab = open_tab("/")
  tab.click("Clear noon")
  tab.click("Light")
  drag(tab, [(5, 0), (5, 17)])
  expect tab.texts(css(".why"))[1] == "It could give more, but another panel sets the current."
  add_panel(tab, compact)
  tab.type("Wiring in the diagram", "Parallel")
  expect tab.texts(css(".sum"))[1] == "#2 gives 160 W (16 V × 10 A)"
  expect tab.texts(css(".why"))[1] == "It could give more, but another panel sets the voltage."
}

test "a shared controller's choices are listed, if it has more than one" {
  tab = open_tab("/")
  expect text_of(tab, ".option") == "36 V × 10 A = 360 W | 72 V × 4 A = 288 W"
  expect text_of(tab, ".chosen b") == "360 W"
  expect tab.attribute(css(".option:not(.chosen) i"), "style")?.contains("80%") == true
  tab.click(css(".choice-parallel"))
  expect text_of(tab, ".option") == ""
  tab.click("Afternoon")
  expect text_of(tab, ".option") == "18 V × 14 A = 252 W | 9 V × 20 A = 180 W"
}

test "the second panel's negative wire comes from the first panel only in series" {
  tab = open_tab("/")
  wire = css("li:nth-child(2) .negative")
  expect tab.attribute(wire, "d") == "M12 0V100M36 0V35H60"
  tab.click(css(".choice-parallel"))
  expect tab.attribute(wire, "d") == "M12 0V100M12 35H60"
}

test "of two equal choices, only the one that the panels work at is marked" {
  tab = open_tab("/")
  tab.click("Deep")
  drag(tab, [(16, 3), (16, 5)])
  drag(tab, [(5, 3)])
  expect text_of(tab, ".option") == "45 V × 4 A = 180 W | 18 V × 10 A = 180 W | 72 V × 1 A = 72 W"
  expect tab.texts(css(".sum"))[3] == "#4 gives 72 W (18 V × 4 A)"
  expect text_of(tab, ".chosen") == "45 V × 4 A = 180 W"
}

test "each row gives its own panel's sum, and the rows add up to the controller's choice" {
  set_time_limit(120s)
  sample = Sample(each(0..sample_count))
  (tab, reports) = (sample.open(), sample.reports())
  expect tab.value("Wiring in the diagram") == sample.wiring.name
  expect tab.value("Time in the diagram") == sample.time.name
  expect tab.texts(css(".sum")) == reports.map(report => {
    (voltage, milliamps) = (report.output.voltage, report.output.milliamps)
    factors = "{words.volts(voltage)} × {words.amps(milliamps)}"
    "#{report.number} gives {words.watts(voltage * milliamps)} ({factors})"
  })

  total = reports.sum(report => report.output.power())
  expect text_of(tab, ".total strong") == words.watts(total)
  expect text_of(tab, ".chosen b")
    == if sample.wiring == :separate { "" } else { words.watts(total) }

  var draws = sample.wiring.draws(sample.plan.chains(sample.time))
  draws.truncate(5)
  expect tab.texts(css(".option")) == draws.map(draw => {
    "{words.volts(draw.voltage)} × {words.amps(draw.milliamps)} = {words.watts(draw.power())}"
  })

  for i, draw in draws {
    expect numbers(tab, ".option:nth-of-type({i + 1}) i", "style")
      == [F64(100 * draw.power() / total)]
  }
}

fn wires_of(tab: BrowserTab, row: Int) -> List<Text?> {
  ["negative", "positive"].map(pole => tab.attribute(css("li:nth-child({row}) .{pole}"), "d"))
}

test "each wiring has its own principle, wires and controllers" {
  (wiring, opening, controllers) = each(
    ("series", "In series, one current", [0, 0, 0, 0, 1]),
    ("parallel", "In parallel, every panel", [0, 0, 0, 0, 1]),
    ("separate", "With a controller of its own", [1, 1, 1, 1, 0]),
  )
  tab = open_tab("/")
  tab.click(css(".choice-{wiring}"))
  expect text_of(tab, ".diagram > p").starts_with(opening)
  expect [1, 2, 3, 4, 5].map(row => tab.count(css("li:nth-child({row}) .controller")))
    == controllers

  expect wires_of(tab, 1) == ["M60 35H12V100", "M60 65H36V100"]
  expect wires_of(tab, 4)
    == if wiring == "series" {
      ["M12 0V100M36 0V35H60", "M60 65H36V100"]
    } else {
      ["M12 0V100M12 35H60", "M36 0V100M36 65H60"]
    }

  expect wires_of(tab, 5) == ["M12 0V65H60", "M36 0V35H60"]
}

test "a panel with two causes gives both" {
  tab = open_tab("/")
  tab.click("Clear noon")
  tab.click("Light")
  drag(tab, [(5, 0), (5, 17)])
  tab.click("Deep")
  drag(tab, [(6, 3), (16, 3)])
  expect tab.texts(css(".why"))[..2] == [
    "The current skips 1 chain that can't carry 7 A. Its darkest working cell lets only 7 A through.",
    "The current skips 1 chain that can't carry 7 A. It could give more, but another panel sets the current.",
  ]
}

test "in parallel, a dark cell is named even if its panel has a little voltage to spare" {
  rating = Rating { volts: 18.1, amps: 10, open_volts: 22, short_amps: 10.5 }
  var plan = Plan {}
  expect plan.layout.add(Panel { ..Panel(:standard, 0, 0), rating })
  expect plan.layout.add(Panel(:standard, 0, 6)) and plan.layout.add(Panel(:standard, 0, 12))
  plan.paint(:noon, [Square { x: 3, y: 0 }], :deep)
  tab = open_plan(plan)
  tab.click(css(".choice-parallel"))
  expect tab.texts(css(".sum strong")) == ["#1 gives 18 W", "#2 gives 180 W", "#3 gives 180 W"]
  expect tab.texts(css(".why"))[0]
    == "Its darkest working cell lets only 1 A through. It could give more, but another panel sets the voltage."
  point(tab, (3, 0))
  expect text_of(tab, ".hint") == "Deep shade here. Chain 1 of #1: limited by its darkest cell."
}

// It's at one chain's limit, and gives all the voltage of the chains that can carry that.
fn is_flat_out(output: Output) -> Bool {
  working = output.chains.filter(chain => chain.limit >= output.milliamps)
  working.any(chain => chain.limit == output.milliamps)
    and working.sum(chain => chain.voltage) == output.voltage
}

// The sentence for each panel at noon.
fn reasons(plan: Plan, wiring: Wiring) -> List<Text> {
  least = plan.settings.least_voltage()
  explain.panel_reports(plan, wiring, :noon).map(report => reason(report, wiring, least))
}

test "a panel's sentence names its dark cell, and blames another only if it should" (seed: u32) {
  for plan in [random_plan(seed), random_plan_with_battery(seed)] {
    for wiring in Wiring.all {
      reports = explain.panel_reports(plan, wiring, :noon)
      for i, said in reasons(plan, wiring) {
        (report, output) = (reports[i], reports[i].output)
        is_at_a_dark_cells_limit = output.milliamps < report.sunlit_milliamps
          and output.chains.any(chain => chain.limit == output.milliamps)
        expect said.contains("Its darkest working cell") == is_at_a_dark_cells_limit
        if said.contains("It could give more, but another panel sets") {
          expect output.power() < Wiring.separate.power([output.chains], 0)
          expect reports.any(other => other.number != report.number and is_flat_out(other.output))
        }

        if said.contains("the others work at") {
          expect reports.any(other => other.output.power() > 0)
        }
      }
    }
  }
}

test "a panel's sentence names the battery just when that costs it power" (seed: u32) {
  (plan, without) = (random_plan_with_battery(seed), random_plan(seed))
  for wiring in Wiring.all {
    expect not reasons(without, wiring).any(said => said.contains("battery"))
    (outputs, free) = (plan.outputs(wiring, :noon), without.outputs(wiring, :noon))
    for i, said in reasons(plan, wiring) {
      labels = plan.layout.panels.map(panel => panel.rating.volts.units)
      reach = if wiring == :series { labels.sum() } else { labels[i] }
      is_short = wiring != :separate and reach < [1500, 3000, 6000][seed % 3]
      expect said.ends_with("that the battery needs.") == is_short
      expect said.contains("battery") == (is_short or outputs[i].power() < free[i].power())
      if said.contains("less than the battery's") {
        strongest = wiring.draws(plan.chains(:noon))[0]
        expect strongest.voltage < plan.settings.least_voltage()
      }
    }
  }
}
