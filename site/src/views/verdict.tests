import test_tabs { css, open_tab }
import ../helpers { best_case, enter, fridge, numbers, panel_watts, text_of }
import ../samples { Sample, sample_count }

with test_tabs

test "the three wirings are compared over the whole day" {
  tab = open_tab("/")

  // For 2.5 hours each, series gives 180 + 360 + 270 W, parallel 198 + 504 + 252 W, and separate
  // controllers 216 + 504 + 270 W.
  expect text_of(tab, ".energy") == "2,025 Wh | 2,385 Wh | 2,475 Wh"
  expect tab.texts(css(".covered")) == [92, 108, 112].map(n => "{n}% of the fridge's use")
  expect text_of(tab, ".covered.danger") == "92% of the fridge's use"
  expect text_of(tab, ".verdict h2") == "Separate controllers"
  expect text_of(tab, ".choice:has(.success) strong") == "Separate controllers"
  expect text_of(tab, ".reason")
    == "The fridge is covered, with 275 Wh to spare. One controller would do too, in parallel. {best_case}"
}

test "a bar is drawn against the 3,600 Wh of an unshaded day" {
  tab = open_tab("/")
  styles = ["possible", "gained", "need"].map(
    part => tab.attribute(css(".choice-series .{part}"), "style") else ""
  )
  expect styles[0].contains("100%") and styles[1].contains("56.2%") and styles[2].contains("61.1%")
}

test "choosing a wiring shows it on the boat" {
  tab = open_tab("/")
  tab.click(css(".choice-parallel"))
  expect panel_watts(tab) == [72, 180, 72, 180]
  tab.click("Afternoon")
  expect panel_watts(tab) == [90, 90, 36, 36]
  tab.click(css(".choice-separate"))
  expect panel_watts(tab) == [90, 90, 45, 45]
}

test "each card has its own wiring's figures, and only the best is called that" {
  set_time_limit(120s)
  sample = Sample(each(0..sample_count))
  (tab, plan, need) = (sample.open(), sample.plan, sample.plan.settings.fridge_watt_hours)
  full_bar = max(need, plan.unshaded().watt_hours(:separate))
  expect text_of(tab, ".verdict h2") == (advice.best(plan)?.label else "None is safe")
  expect text_of(tab, ".choice:has(.success) strong") == (advice.best(plan)?.label else "")
  expect text_of(tab, ".choice[aria-pressed=true] strong") == sample.wiring.label

  refused = Wiring.all.filter(wiring => not advice.is_allowed(plan, wiring)).map(it => it.label)
  expect text_of(tab, ".choice.unsafe strong") == refused.join(" | ")
  expect text_of(tab, ".choice:has(.badge.danger) strong") == refused.join(" | ")

  for wiring in Wiring.all {
    (card, gained) = (".choice-{wiring.name}", plan.watt_hours(wiring))
    expect text_of(tab, "{card} .energy") == "{gained.with_commas()} Wh"
    expect text_of(tab, "{card} .covered") == "{100 * gained / need}% of the fridge's use"
    possible = plan.unshaded().watt_hours(wiring)
    for (part, energy) in [("possible", possible), ("gained", gained), ("need", need)] {
      expect numbers(tab, "{card} .{part}", "style") == [F64(1000 * energy / full_bar) / 10.0]
    }
  }
}

test "a fridge that's just covered isn't flagged, and one watt-hour more is" {
  tab = open_tab("/")
  enter(tab, fridge, "2475")
  expect text_of(tab, ".covered:not(.danger)") == "100% of the fridge's use"
  enter(tab, fridge, "2476")
  expect text_of(tab, ".choice-separate .covered.danger") == "99% of the fridge's use"
  expect text_of(tab, ".reason") == "Even so, the fridge is 1 Wh short each day. {best_case}"

  // A fridge that uses more than an unshaded day gives sets the bars' scale.
  enter(tab, fridge, "7200")
  expect numbers(tab, ".choice-series .need", "style") == [100.0]
  expect numbers(tab, ".choice-series .possible", "style") == [50.0]
}
