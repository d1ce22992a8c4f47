import test_tabs { css, open_tab }
import ./helpers {
  charge_amps, choose_battery, drag, enter, fridge, max_amps, max_volts, open_plan, panel_watts,
  sun_hours, text_of,
}
import ./rules/roof
import ./rules/settings { ChargeCurrent, Settings }
import ./rules/wiring { Wiring }
import ./samples { full_roof, label_of }

with test_tabs

test "at noon, one rope knocks out two whole panels" {
  tab = open_tab("/")
  expect panel_watts(tab) == [0, 180, 0, 180]
  expect (tab.count(css(".chain.bypassed")), tab.count(css(".chain.full"))) == (4, 4)
  expect tab.count(css(`.chain .darkest[cx="10"][cy="3"]`)) == 1
  expect text_of(tab, ".cost")
    == "Shade on 8 of 144 cells costs 50% of the power in series, which leaves 360 W of 720 W."
}

test "the example in README.md runs as shown" {
  tab = open_tab("/")
  enter(tab, fridge, "2000")
  enter(tab, max_amps, "30")
  choose_battery(tab, "12 V")
  expect [sun_hours, max_volts, charge_amps].map(field => tab.value(field))
    == ["5.00", "100.0", "50.0"]
  expect Wiring.all.map(wiring => text_of(tab, ".wiring-{wiring.name} .line > *")) == [
    "Series | 2,025 Wh | 169 Ah | 101% of the fridge's use",
    "Parallel | Over the limit: 42 A | 2,385 Wh | 199 Ah | 119% of the fridge's use",
    "Separate controllers | Best | 2,475 Wh | 206 Ah | 123% of the fridge's use",
  ]
  expect text_of(tab, ".verdict h2") == "Separate controllers"
  expect text_of(tab, ".reason")
    == "The fridge is covered, with 475 Wh to spare. One controller would do too, in series. "
      + "Separate controllers must be able to step the voltage up. Ordinary ones would give 2,385 Wh."
}

test "each time of day shows its own shade" {
  tab = open_tab("/")
  expect tab.count(css(".frame")) == 4
  expect tab.attribute(css(".bare .shade-medium"), "d")?.starts_with("M11.5 0.5L") == true
  tab.click("Morning")
  expect tab.attribute(css(".bare .shade-medium"), "d")?.starts_with("M25.5 0.5L") == true
  expect panel_watts(tab) == [90, 0, 45, 45]
  tab.click("Afternoon")
  expect panel_watts(tab) == [90, 90, 45, 45]
  expect text_of(tab, ".cost")
    == "Shade on 18 of 144 cells costs 25% of the power in series, which leaves 270 W of 360 W."
}

test "random use breaks nothing" {
  set_time_limit(120s)
  open_tab("/").run_random_steps(60)
}

test "a full roof of the largest labels adds up, and has no room to turn a panel" {
  settings = Settings { fridge_watt_hours: 1, sun_hours: 12 }
  tab = open_plan(full_roof(:compact, label_of(999.99), settings))
  expect tab.texts(css(".energy")) == List.filled(3, "167,996,640 Wh")
  tab.click("Panels")
  drag(tab, [(1, 1)])
  tab.click("Turn")
  expect tab.is_visible("There's no room to turn this panel.") and tab.is_disabled("Undo")
}

test "a full roof of the largest labels adds up with the largest and smallest charge currents" {
  (amps, energy, amp_hours) = each(
    (ChargeCurrent(9999), "8,639,136 Wh | 8,639,136 Wh | 120,947,904 Wh", "2,519,748 Ah"),
    (ChargeCurrent(0.1), "86 Wh | 86 Wh | 1,210 Wh", "25 Ah"),
  )
  settings = Settings { sun_hours: 12, battery: :forty_eight, charge_amps: amps }
  tab = open_plan(full_roof(:compact, label_of(999.99), settings))
  expect text_of(tab, ".energy") == energy and tab.texts(css(".amp-hours"))[2] == amp_hours
}

test "three more of the largest labels add up on a full roof" {
  settings = Settings {
    sun_hours: 12,
    max_volts: 9999,
    max_amps: 9999,
    battery: :twelve,
    charge_amps: 0.1,
    fridge_watt_hours: 367,
  }

  tab = open_plan(full_roof(:compact, label_of(999.99), settings))

  // A controller passes on 1.2 W, which is 21.6 Wh in a day.
  expect text_of(tab, ".energy") == "22 Wh | 22 Wh | 302 Wh"
  expect text_of(tab, ".more-panels")
    == "Add 3 more panels like #14, in full sun, to cover the fridge."
}

test "the smallest labels in the deepest shade still draw" {
  var plan = full_roof(:compact, label_of(0.1), Settings { sun_hours: 0.1 })
  plan.paint(:noon, roof.whole.squares(), :deep)
  tab = open_plan(plan)
  expect text_of(tab, ".cost strong") == "448 of 448 cells | 90% of the power"
  expect tab.count(css(".gauge")) == 14
}
