// The wirings' cards: their figures, their bars, and how many more panels they say to add.
import test_tabs { css, open_tab }
import ../helpers {
  add_panel, charge_amps, choose_battery, compact, drag_all_day, enter, expect_to_add, fridge, hold,
  imp, large, max_amps, max_volts, numbers, open_bare_roof, open_example, open_panels, open_plan,
  panel_watts, point, relabel, standard, stored_plan, text_of,
}
import ../rules/panel { Panel }
import ../rules/settings { Settings }
import ../samples { Sample, full_roof, label_of, sample_count }

with test_tabs

test "the three wirings are compared over the whole day" {
  tab = open_tab("/")

  // For 2.5 hours each, series gives 180 + 360 + 270 W, parallel 198 + 504 + 252 W, and separate
  // controllers 216 + 504 + 270 W.
  expect text_of(tab, ".energy") == "2,025 Wh | 2,385 Wh | 2,475 Wh"
  expect tab.texts(css(".covered")) == [92, 108, 112].map(n => "{n}% of the fridge's use")
  expect text_of(tab, ".covered.danger") == "92% of the fridge's use"
  expect text_of(tab, ".wiring:has(.success) strong") == "Separate controllers"
}

test "a bar is drawn against the 3,600 Wh of an unshaded day" {
  tab = open_tab("/")
  styles = ["possible", "gained", "need"].map(
    part => tab.attribute(css(".wiring-series .{part}"), "style") else ""
  )
  expect styles[0].contains("100%") and styles[1].contains("56.2%") and styles[2].contains("61.1%")
}

test "choosing a wiring shows it on the boat" {
  tab = open_tab("/")
  tab.click(css(".wiring-parallel"))
  expect panel_watts(tab) == [72, 180, 72, 180]
  tab.click("Afternoon")
  expect panel_watts(tab) == [90, 90, 36, 36]
  tab.click(css(".wiring-separate"))
  expect panel_watts(tab) == [90, 90, 45, 45]
}

test "each card has its own wiring's figures, and only the best is called that" {
  set_time_limit(120s)
  sample = Sample(each(0..sample_count))
  (tab, plan, need) = (sample.open(), sample.plan, sample.plan.settings.fridge_watt_hours)
  full_bar = max(need, plan.unshaded().watt_hours(:separate))
  expect text_of(tab, ".verdict h2") == (advice.best(plan)?.label else "None is safe")
  expect text_of(tab, ".wiring:has(.success) strong") == (advice.best(plan)?.label else "")
  expect text_of(tab, ".wiring[aria-pressed=true] strong") == sample.wiring.label

  refused = Wiring.all.filter(wiring => not advice.is_allowed(plan, wiring)).map(it => it.label)
  expect text_of(tab, ".wiring.unsafe strong") == refused.join(" | ")
  expect text_of(tab, ".wiring:has(.badge.danger) strong") == refused.join(" | ")

  for wiring in Wiring.all {
    (card, gained) = (".wiring-{wiring.name}", plan.watt_hours(wiring))
    expect text_of(tab, "{card} .energy") == "{gained.with_commas()} Wh"
    expect text_of(tab, "{card} .covered") == "{100 * gained / need}% of the fridge's use"
    possible = plan.unshaded().watt_hours(wiring)
    for (part, energy) in [("possible", possible), ("gained", gained), ("need", need)] {
      expect numbers(tab, "{card} .{part}", "style") == [F64(1000 * energy / full_bar) / 10.0]
    }
  }
}

test "a fridge that's just covered isn't flagged, and one watt-hour more is" {
  tab = open_tab("/")
  enter(tab, fridge, "2475")
  expect text_of(tab, ".covered:not(.danger)") == "100% of the fridge's use"
  enter(tab, fridge, "2476")
  expect text_of(tab, ".wiring-separate .covered.danger") == "99% of the fridge's use"

  // A fridge that uses more than an unshaded day gives sets the bars' scale.
  enter(tab, fridge, "7200")
  expect numbers(tab, ".wiring-series .need", "style") == [100.0]
  expect numbers(tab, ".wiring-series .possible", "style") == [50.0]
}

test "a bare roof has no line, and one panel needs two more" {
  set_time_limit(120s)
  tab = open_bare_roof()
  expect not text_of(tab, ".wiring").contains("more panel")
  add_panel(tab, standard)
  expect text_of(tab, ".energy") == "900 Wh | 900 Wh | 900 Wh"
  expect tab.texts(css(".more-panels"))
    == List.filled(3, "Add 2 more panels like #1, in full sun, to cover the fridge.")
}

test "the number follows the fridge's use as it's typed, from one to three" {
  set_time_limit(120s)
  tab = open_panels([standard])
  for (need, count) in [(900, 0), (901, 1), (1800, 1), (1801, 2), (3600, 3), (3601, 0)] {
    tab.type(fridge, "{need}")
    expect_to_add(tab, [count, count, count])
  }
}

test "the boat's own panels keep their shade, and the new ones have none" {
  set_time_limit(120s)
  tab = open_panels([standard])
  tab.click("Brush")
  tab.click("Light")
  drag_all_day(tab, [(0, 1), (0, 2)])
  enter(tab, fridge, "1500")
  expect text_of(tab, ".energy") == "630 Wh | 630 Wh | 630 Wh"
  expect_to_add(tab, [2, 1, 1])
  tab.click("Erase")
  drag_all_day(tab, [(0, 1), (0, 2)])
  expect_to_add(tab, [1, 1, 1])
}

test "the new panels are like the highest-numbered one" {
  set_time_limit(120s)
  tab = open_panels([large, compact])
  enter(tab, fridge, "2500")
  expect text_of(tab, ".energy") == "2,300 Wh | 1,600 Wh | 2,300 Wh"
  expect_to_add(tab, [1, 2, 1], like: 2)
  tab.click("Remove")
  expect text_of(tab, ".tag") == "#1 · 300 W"
  expect_to_add(tab, [1, 1, 1])
}

test "the new panels have the label as it's been edited" {
  set_time_limit(120s)
  tab = open_panels([standard])
  enter(tab, fridge, "1000")
  expect_to_add(tab, [1, 1, 1])
  relabel(tab, [(imp, "5")])
  expect text_of(tab, ".energy") == "450 Wh | 450 Wh | 450 Wh"
  expect_to_add(tab, [2, 2, 2])
}

test "another panel can bring a string up to the least voltage, but not panels in parallel" {
  set_time_limit(120s)
  tab = open_panels([standard])
  enter(tab, fridge, "1800")
  choose_battery(tab, "24 V")
  expect text_of(tab, ".energy") == "0 Wh | 0 Wh | 900 Wh"
  expect text_of(tab, ".wiring-series .badge") == "Can't reach 30 V"
  expect_to_add(tab, [1, 0, 1])
  expect text_of(tab, ".wiring-separate .step-up")
    == "Separate controllers must be able to step the voltage up. Ordinary ones would give 0 Wh."
}

test "no more panels help a shared controller that's at its charge current" {
  set_time_limit(120s)
  tab = open_panels([standard])
  choose_battery(tab, "12 V")
  expect_to_add(tab, [2, 2, 2])
  enter(tab, charge_amps, "15")
  expect_to_add(tab, [0, 0, 2])
}

test "a card that covers the fridge has no line" {
  set_time_limit(120s)
  tab = open_bare_roof()
  open_example(tab, "A thin awning")
  expect text_of(tab, ".energy") == "2,790 Wh | 3,195 Wh | 3,195 Wh"
  expect_to_add(tab, [0, 0, 0])
}

test "a fifth panel isn't suggested until the controller could take it" {
  set_time_limit(120s)
  tab = open_tab("/")
  enter(tab, fridge, "2500")
  expect_to_add(tab, [0, 0, 1], like: 4)
  enter(tab, max_volts, "121")
  expect_to_add(tab, [1, 0, 1], like: 4)
  enter(tab, max_amps, "52.5")
  expect_to_add(tab, [1, 1, 1], like: 4)
}

test "the line keeps up in the middle of a stroke" {
  set_time_limit(120s)
  tab = open_panels([standard])
  enter(tab, fridge, "1800")
  tab.click("Brush")
  hold(tab, [(12, 1), (11, 1)])
  expect_to_add(tab, [1, 1, 1])
  point(tab, (8, 1))
  expect_to_add(tab, [2, 2, 2])
}

test "the line saves nothing, and the panels that it names do cover the fridge" {
  set_time_limit(120s)
  tab = open_panels([standard])
  expect_to_add(tab, [2, 2, 2])
  expect stored_plan(tab).layout.panels == [Panel(:standard, 0, 0)]
  add_panel(tab, standard)
  expect tab.count(css(".covered.danger")) == 3
  expect_to_add(tab, [1, 1, 1], like: 2)
  add_panel(tab, standard)
  expect tab.count(css(".covered.danger")) == 0
  expect_to_add(tab, [0, 0, 0])
}

test "a full roof is told of more panels, though it has no room for them" {
  // Each panel gives 1,200 Wh, so there are 16,800 Wh from 14 and 20,400 Wh from 17.
  settings = Settings { fridge_watt_hours: 20_400, sun_hours: 12, max_volts: 187, max_amps: 170 }
  expect open_plan(full_roof(:compact, label_of(10), settings)).texts(css(".more-panels"))
    == List.filled(3, "Add 3 more panels like #14, in full sun, to cover the fridge.")
}
