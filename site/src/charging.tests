// What a battery's least voltage and the charge current do to the figures, all over the page.
import test_tabs { css }
import ./helpers {
  charge_amps, drag, enter, max_amps, open_example, open_plan, open_with_battery, panel_watts,
  relabel, step_up_note, text_of, vmp,
}
import ./rules/panel { Panel, Rating }
import ./rules/planning { Plan }
import ./rules/settings { Settings }

with test_tabs

test "shade's cost is measured against what the controller could pass on" {
  tab = open_with_battery("12 V")
  expect text_of(tab, ".energy") == "2,025 Wh | 2,385 Wh | 2,475 Wh"
  expect text_of(tab, ".cost")
    == "Shade on 8 of 144 cells costs 40% of the power in series, which leaves 360 W of 600 W."
}

test "a charge current trims a shared controller, and brings no warning" {
  set_time_limit(120s)
  tab = open_with_battery("12 V")
  tab.type(charge_amps, "15 A")
  expect tab.texts(css(".figures tbody tr")) == [
    "Series 180 W 180 W 180 W 1,350 Wh 96.8 V 10.5 A",
    "Parallel 180 W 180 W 180 W 1,350 Wh 24.2 V 42 A",
    "Separate controllers 216 W 504 W 270 W 2,475 Wh 24.2 V 10.5 A",
  ]
  expect text_of(tab, ".amp-hours") == "113 Ah | 113 Ah | 206 Ah"
  expect text_of(tab, ".wiring .badge, .over-limit") == "Best"
  expect panel_watts(tab) == [0, 180, 0, 180]
  expect text_of(tab, ".total") == "180 W for the battery and the fridge"
  expect text_of(tab, ".unused")
    == "The controller passes on at most 15 A to the 12 V battery, which leaves 180 W unused."
  tab.click(css(".wiring-separate"))
  expect text_of(tab, ".unused") == "" and text_of(tab, ".total strong") == "504 W"
}

test "separate controllers are trimmed one by one" {
  set_time_limit(120s)
  tab = open_with_battery("12 V")
  enter(tab, charge_amps, "10")
  tab.click(css(".wiring-separate"))
  expect text_of(tab, ".total strong") == "384 W" and panel_watts(tab) == [72, 180, 72, 180]
  trimmed = "Its controller passes on at most 10 A to the 12 V battery, which leaves 60 W unused."
  expect [1, 2, 3, 4, 5].map(row => text_of(tab, ".circuit li:nth-child({row}) .unused"))
    == ["", trimmed, "", trimmed, ""]
}

test "a trim that's too small to round to a watt still shows" {
  var plan = Plan { settings: Settings { battery: :twelve, charge_amps: 15 } }
  rating = Rating { volts: 18.01, amps: 10, open_volts: 22, short_amps: 10.5 }
  expect plan.layout.add(Panel { ..Panel(:standard, 0, 0), rating })
  expect text_of(open_plan(plan), ".unused b") == "less than 1 W"
}

test "a wiring that can't reach the least voltage gives nothing, and says so" {
  set_time_limit(120s)
  tab = open_with_battery("24 V")
  tab.click(css(".wiring-parallel"))
  expect text_of(tab, ".energy") == "2,025 Wh | 0 Wh | 2,475 Wh"
  expect text_of(tab, ".amp-hours") == "84 Ah | 0 Ah | 103 Ah"
  expect text_of(tab, ".step-up") == step_up_note("0 Wh")
  expect text_of(tab, ".wiring .badge") == "Can't reach 30 V | Best"
  expect tab.count(css(".chain.idle")) == 8 and tab.is_visible("Voltage too low")
  expect text_of(tab, ".option") == "18 V × 28 A = 504 W, too low to charge"
  expect text_of(tab, ".chosen, .over-limit") == "" and text_of(tab, ".total strong") == "0 W"
  expect tab.texts(css(".why")) == List.filled(4, "It can't reach the 30 V that the battery needs.")

  sentence = "The panels can't reach the 30 V that the battery needs in parallel."
  expect text_of(tab, ".cost") == sentence
  tab.click("Clear noon")
  expect text_of(tab, ".cost") == sentence
  enter(tab, max_amps, "30")
  expect text_of(tab, ".wiring-parallel .badge") == "Can't reach 30 V | Over the limit: 42 A"
}

test "a string can be too short as well, but a bare roof isn't marked" {
  var plan = Plan { settings: Settings { battery: :forty_eight } }
  expect plan.layout.add(Panel(:large, 0, 0)) and plan.layout.add(Panel(:wide, 0, 7))
  tab = open_plan(plan)
  expect text_of(tab, ".wiring .badge") == "Can't reach 60 V | Can't reach 60 V | Best"
  expect text_of(tab, ".cost")
    == "The panels can't reach the 60 V that the battery needs in series."
  expect tab.count(css(".chain.idle")) == 6
  expect tab.texts(css(".sum")) == ["#1 gives 0 W (0 V × 0 A)", "#2 gives 0 W (0 V × 0 A)"]
  expect tab.texts(css(".why"))
    == List.filled(2, "The whole string can't reach the 60 V that the battery needs.")

  open_example(tab, "A bare roof")
  tab.click("Replace")
  expect text_of(tab, ".wiring .badge") == ""
    and text_of(tab, ".cost").starts_with("The roof is bare.")
}

test "just the least voltage is enough, and a hundredth less isn't" {
  set_time_limit(120s)
  tab = open_with_battery("24 V")
  open_example(tab, "Odd panels")
  expect panel_watts(tab) == [0, 0, 300]
  expect tab.texts(css(".why"))[1..]
    == ["It can't reach the 30 V that the battery needs.", "Every chain is at full power."]
  expect text_of(tab, ".energy") == "3,200 Wh | 1,500 Wh | 3,200 Wh"
  expect text_of(tab, ".wiring .badge") == "Best"

  tab.click("Panels")
  drag(tab, [(16, 7)])
  relabel(tab, [(vmp, "29.99")])
  expect text_of(tab, ".wiring-parallel :is(.badge, .energy)") == "Can't reach 30 V | 0 Wh"
  expect tab.texts(css(".option")).has("29.99 V × 10 A = 300 W, too low to charge")
}
