import test_tabs { css, open_tab }
import ../helpers { open_plan, text_of }
import ../rules/examples
import ../rules/roof

with test_tabs

test "the cost is that of the wiring and the time that are showing" {
  tab = open_tab("/")
  tab.type("Wiring in the diagram", "Parallel")
  tab.type("Time in the diagram", "in the afternoon")
  expect text_of(tab, "[role=tab][aria-selected=true]") == "Afternoon"
  expect text_of(tab, ".cost")
    == "Shade on 18 of 144 cells costs 30% of the power in parallel, which leaves 252 W of 360 W."
  tab.click("Clear afternoon")
  expect text_of(tab, ".cost")
    == "No cell is shaded in the afternoon, and the roof gives 360 W in parallel."
}

test "what unlike panels lose to each other isn't blamed on the shade" {
  var plan = examples.Example.odd_panels.plan()
  plan.paint(:noon, roof.whole.squares(), :light)
  tab = open_plan(plan)
  tab.click(css(".wiring-parallel"))

  // Their labels add up to 640 W, but in parallel all three are held to 16 V.
  expect text_of(tab, ".cost")
    == "Shade on 128 of 128 cells costs 30% of the power in parallel, which leaves 336 W of 480 W."
}

test "a bare roof says how to begin, and has no diagram" {
  tab = open_plan(Plan {})
  expect text_of(tab, ".cost") == "The roof is bare. Choose Panels, and add one to begin."
  expect tab.count(css(".diagram")) == 0 and tab.texts(css(".energy")) == List.filled(3, "0 Wh")
}
