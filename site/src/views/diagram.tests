import test_tabs { BrowserTab, css, open_tab }
import ../helpers { numbers, text_of }
import ../samples { Sample, sample_count }

with test_tabs

// The width and height of a bar for the first panel's first chain. A full one is 66 by 52.
fn first_bar(tab: BrowserTab, kind: Str) -> List<F64?> {
  bar = css("li:first-child .gauge g:first-of-type .{kind}")
  ["width", "height"].map(side => (try tab.attribute(bar, side)).to_float())
}

test "in series, the current skips the panels under the rope" {
  tab = open_tab("/")
  expect tab.texts(css(".sum"))[..2]
    == ["#1 gives 0 W (0 V × 10 A)", "#2 gives 180 W (18 V × 10 A)"]
  expect tab.texts(css(".why"))[..2] == [
    "No chain can carry 10 A, so the current skips the whole panel.",
    "Every chain is at full power.",
  ]
  expect tab.texts(css(".gauge text"))[..4] == ["4 A", "4 A", "10 A", "10 A"]
  expect first_bar(tab, "limit") == [66.0, 20.8] and first_bar(tab, "taken")[0] == 0.0
  expect (tab.count(css(".gauge .diode")), tab.count(css(".controller"))) == (4, 1)
  expect text_of(tab, ".total strong") == "360 W"
}

test "separately, the shaded panels keep working at a lower current" {
  tab = open_tab("/")
  tab.type("Wiring in the diagram", "Separate controllers")
  expect tab.texts(css(".why"))[0] == "Its darkest working cell lets only 4 A through."
  expect first_bar(tab, "taken") == [66.0, 20.8] and first_bar(tab, "sunlit") == [66.0, 52.0]
  expect tab.attribute(css("li:first-child .level"), "d")?.starts_with("M0 41.2h") == true
  expect (tab.count(css(".gauge .diode")), tab.count(css(".controller"))) == (0, 4)
  expect text_of(tab, ".total strong") == "504 W"
  tab.type("Time in the diagram", "in the afternoon")
  expect tab.texts(css(".why"))[2] == "The current skips 1 chain that can't carry 5 A."
  expect first_bar(tab, "taken") == [66.0, 52.0]
}

test "the second panel's negative wire comes from the first panel only in series" {
  tab = open_tab("/")
  wire = css("li:nth-child(2) .negative")
  expect tab.attribute(wire, "d") == "M12 0V100M36 0V35H60"
  tab.click(css(".wiring-parallel"))
  expect tab.attribute(wire, "d") == "M12 0V100M12 35H60"
}

test "each row gives its own panel's sum, and the rows add up to the controller's choice" {
  set_time_limit(120s)
  sample = Sample(each(0..sample_count))
  (tab, reports) = (sample.open(), sample.reports())
  expect tab.value("Wiring in the diagram") == sample.wiring.name
  expect tab.value("Time in the diagram") == sample.time.name
  expect tab.texts(css(".sum")) == reports.map(report => {
    (voltage, milliamps) = (report.output.voltage, report.output.milliamps)
    factors = "{words.volts(voltage)} × {words.amps(milliamps)}"
    "#{report.number} gives {words.watts(voltage * milliamps)} ({factors})"
  })

  total = reports.sum(report => report.output.power())
  expect text_of(tab, ".total strong") == words.watts(total)
  expect text_of(tab, ".chosen b")
    == if sample.wiring == :separate { "" } else { words.watts(total) }

  var draws = sample.wiring.draws(sample.plan.chains(sample.time))
  draws.truncate(5)
  expect tab.texts(css(".option")) == draws.map(draw => {
    "{words.volts(draw.voltage)} × {words.amps(draw.milliamps)} = {words.watts(draw.power())}"
  })

  for i, draw in draws {
    expect numbers(tab, ".option:nth-of-type({i + 1}) i", "style")
      == [F64(100 * draw.power() / total)]
  }
}

fn wires_of(tab: BrowserTab, row: Int) -> List<Text?> {
  ["negative", "positive"].map(pole => tab.attribute(css("li:nth-child({row}) .{pole}"), "d"))
}

test "each wiring has its own principle, wires and controllers" {
  (wiring, opening, controllers) = each(
    ("series", "In series, one current", [0, 0, 0, 0, 1]),
    ("parallel", "In parallel, every panel", [0, 0, 0, 0, 1]),
    ("separate", "With a controller of its own", [1, 1, 1, 1, 0]),
  )
  tab = open_tab("/")
  tab.click(css(".wiring-{wiring}"))
  expect text_of(tab, ".diagram > p").starts_with(opening)
  expect [1, 2, 3, 4, 5].map(row => tab.count(css("li:nth-child({row}) .controller")))
    == controllers

  expect wires_of(tab, 1) == ["M60 35H12V100", "M60 65H36V100"]
  expect wires_of(tab, 4)
    == if wiring == "series" {
      ["M12 0V100M36 0V35H60", "M60 65H36V100"]
    } else {
      ["M12 0V100M12 35H60", "M36 0V100M36 65H60"]
    }

  expect wires_of(tab, 5) == ["M12 0V65H60", "M36 0V35H60"]
}
