// The line on a card that says how many more panels would cover the fridge.
import test_tabs { css, open_tab }
import ./helpers {
  add_panel, best_case, charge_amps, choose_battery, compact, drag_all_day, enter, expect_to_add,
  fridge, hold, imp, large, max_amps, max_volts, open_bare_roof, open_example, open_panels, point,
  relabel, standard, stored_plan, text_of,
}
import ./rules/panel { Panel }

with test_tabs

test "a bare roof has no line, and one panel needs two more" {
  set_time_limit(120s)
  tab = open_bare_roof()
  expect not text_of(tab, ".choice").contains("more panel")
  add_panel(tab, standard)
  expect text_of(tab, ".energy") == "900 Wh | 900 Wh | 900 Wh"
  expect tab.texts(css(".more-panels"))
    == List.filled(3, "Add 2 more panels like #1, in full sun, to cover the fridge.")
  expect text_of(tab, ".verdict h2") == "Series"
  expect text_of(tab, ".reason")
    == "Even so, the fridge is 1,300 Wh short each day. More controllers would add nothing. {best_case}"
}

test "the number follows the fridge's use as it's typed, from one to three" {
  set_time_limit(120s)
  tab = open_panels([standard])
  for (need, count) in [(900, 0), (901, 1), (1800, 1), (1801, 2), (3600, 3), (3601, 0)] {
    tab.type(fridge, "{need}")
    expect_to_add(tab, [count, count, count])
  }
}

test "the boat's own panels keep their shade, and the new ones have none" {
  set_time_limit(120s)
  tab = open_panels([standard])
  tab.click("Brush")
  tab.click("Light")
  drag_all_day(tab, [(0, 1), (0, 2)])
  enter(tab, fridge, "1500")
  expect text_of(tab, ".energy") == "630 Wh | 630 Wh | 630 Wh"
  expect_to_add(tab, [2, 1, 1])
  tab.click("Erase")
  drag_all_day(tab, [(0, 1), (0, 2)])
  expect_to_add(tab, [1, 1, 1])
}

test "the new panels are like the highest-numbered one" {
  set_time_limit(120s)
  tab = open_panels([large, compact])
  enter(tab, fridge, "2500")
  expect text_of(tab, ".energy") == "2,300 Wh | 1,600 Wh | 2,300 Wh"
  expect_to_add(tab, [1, 2, 1], like: 2)
  tab.click("Remove")
  expect text_of(tab, ".tag") == "#1 · 300 W"
  expect_to_add(tab, [1, 1, 1])
}

test "the new panels have the label as it's been edited" {
  set_time_limit(120s)
  tab = open_panels([standard])
  enter(tab, fridge, "1000")
  expect_to_add(tab, [1, 1, 1])
  relabel(tab, [(imp, "5")])
  expect text_of(tab, ".energy") == "450 Wh | 450 Wh | 450 Wh"
  expect_to_add(tab, [2, 2, 2])
}

test "another panel can bring a string up to the least voltage, but not panels in parallel" {
  set_time_limit(120s)
  tab = open_panels([standard])
  enter(tab, fridge, "1800")
  choose_battery(tab, "24 V")
  expect text_of(tab, ".energy") == "0 Wh | 0 Wh | 900 Wh"
  expect text_of(tab, ".choice-series .badge") == "Can't reach 30 V"
  expect_to_add(tab, [1, 0, 1])
  expect text_of(tab, ".choice-separate .step-up")
    == "Separate controllers must be able to step the voltage up. Ordinary ones would give 0 Wh."
}

test "no more panels help a shared controller that's at its charge current" {
  set_time_limit(120s)
  tab = open_panels([standard])
  choose_battery(tab, "12 V")
  expect_to_add(tab, [2, 2, 2])
  enter(tab, charge_amps, "15")
  expect_to_add(tab, [0, 0, 2])
}

test "a card that covers the fridge has no line" {
  set_time_limit(120s)
  tab = open_bare_roof()
  open_example(tab, "A thin awning")
  expect text_of(tab, ".energy") == "2,790 Wh | 3,195 Wh | 3,195 Wh"
  expect_to_add(tab, [0, 0, 0])
}

test "a fifth panel isn't suggested until the controller could take it" {
  set_time_limit(120s)
  tab = open_tab("/")
  enter(tab, fridge, "2500")
  expect_to_add(tab, [0, 0, 1], like: 4)
  enter(tab, max_volts, "121")
  expect_to_add(tab, [1, 0, 1], like: 4)
  enter(tab, max_amps, "52.5")
  expect_to_add(tab, [1, 1, 1], like: 4)
}

test "the line keeps up in the middle of a stroke" {
  set_time_limit(120s)
  tab = open_panels([standard])
  enter(tab, fridge, "1800")
  tab.click("Brush")
  hold(tab, [(12, 1), (11, 1)])
  expect_to_add(tab, [1, 1, 1])
  point(tab, (8, 1))
  expect_to_add(tab, [2, 2, 2])
}

test "the line saves nothing, and the panels that it names do cover the fridge" {
  set_time_limit(120s)
  tab = open_panels([standard])
  expect_to_add(tab, [2, 2, 2])
  expect stored_plan(tab).layout.panels == [Panel(:standard, 0, 0)]
  add_panel(tab, standard)
  expect tab.count(css(".covered.danger")) == 3
  expect_to_add(tab, [1, 1, 1], like: 2)
  add_panel(tab, standard)
  expect tab.count(css(".covered.danger")) == 0
  expect_to_add(tab, [0, 0, 0])
}
