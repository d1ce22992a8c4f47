import test_tabs { css, open_tab }
import ../helpers { drag, numbers, open_plan, open_with_battery, text_of }
import ../rules/panel { Panel, Rating, Reading }
import ../rules/planning { Plan }
import ../rules/settings { Settings }

with test_tabs

test "a shared controller's choices are listed, if it has more than one" {
  tab = open_tab("/")
  expect text_of(tab, ".option") == "36 V × 10 A = 360 W | 72 V × 4 A = 288 W"
  expect text_of(tab, ".chosen b") == "360 W"
  expect tab.attribute(css(".option:not(.chosen) i"), "style")?.contains("80%") == true
  tab.click(css(".wiring-parallel"))
  expect text_of(tab, ".option") == ""
  tab.click("Afternoon")
  expect text_of(tab, ".option") == "18 V × 14 A = 252 W | 9 V × 20 A = 180 W"
}

test "of two equal choices, only the one that the panels work at is marked" {
  tab = open_tab("/")
  tab.click("Deep")
  drag(tab, [(16, 3), (16, 5)])
  drag(tab, [(5, 3)])
  expect text_of(tab, ".option") == "45 V × 4 A = 180 W | 18 V × 10 A = 180 W | 72 V × 1 A = 72 W"
  expect tab.texts(css(".sum"))[3] == "#4 gives 72 W (18 V × 4 A)"
  expect text_of(tab, ".chosen") == "45 V × 4 A = 180 W"
}

test "at 48 V the dark chains keep working, and the stronger draw is listed as too low" {
  tab = open_with_battery("48 V")
  expect tab.texts(css(".option"))
    == ["72 V × 4 A = 288 W", "36 V × 10 A = 360 W, too low to charge"]
  expect text_of(tab, ".chosen b") == "288 W" and tab.count(css(".chain.bypassed")) == 0
  expect text_of(tab, ".options p").ends_with("the most power, at 60 V or more.")
  expect [".chosen i", ".too-low i"].map(bar => numbers(tab, bar, "style")) == [[80.0], [100.0]]
  expect text_of(tab, ".cost")
    == "Shade on 8 of 144 cells costs 60% of the power in series, which leaves 288 W of 720 W."
  expect tab.texts(css(".figures tbody tr"))[0] == "Series 144 W 288 W 144 W 1,440 Wh 96.8 V 10.5 A"
  expect text_of(tab, ".wiring-series .amp-hours") == "30 Ah"
  expect tab.texts(css(".why"))[..2] == [
    "Its darkest working cell lets only 4 A through.",
    "It could give more, but another panel sets the current. Skipping the dark chains would leave less than the battery's 60 V.",
  ]
}

test "five draws that can charge don't crowd out one that can't" {
  var plan = Plan { settings: Settings { battery: :twenty_four } }
  for i, amps in [Reading(0.5), 0.6, 0.7, 0.8, 0.9, 1, 10] {
    rating = Rating { volts: 16, amps, open_volts: 20, short_amps: 11 }
    expect plan.layout.add(Panel { ..Panel(:compact, 9 * (i % 3), 5 * (i / 3)), rating })
  }

  expect text_of(open_plan(plan), ".option b, .option em")
    == "58 W | 56 W | 56 W | 51 W | 43 W | 160 W | too low to charge"
}
