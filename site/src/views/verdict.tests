// Every sentence of the verdict. The cautions about diodes and stepping up are on a card too, and
// are read back from both places here.
import test_tabs { BrowserTab, css, open_tab }
import ../helpers {
  add_panel, best_case, cards_with_a_diode, charge_amps, choose_battery, compact, diode_on, drag,
  drag_all_day, enter, expect_card_to_name, fridge, large, max_amps, max_volts, open_bare_roof,
  open_example, open_panels, open_plan, open_with_battery, panel_watts, relabel, standard,
  step_up_note, store_plan, sun_hours, text_of, vmp, voc, wide,
}
import ../rules/examples { Example }
import ../rules/panel { Panel, Rating }
import ../rules/roof { Square }
import ../rules/settings { Settings }
import ../rules/shading { Time }
import ../samples { random_plan, random_plan_with_battery }

with test_tabs

test "the verdict names the best wiring, what it has to spare, and one that would do too" {
  tab = open_tab("/")
  expect text_of(tab, ".verdict h2") == "Separate controllers"
  expect text_of(tab, ".reason")
    == "The fridge is covered, with 275 Wh to spare. One controller would do too, in parallel. {best_case}"
}

test "a hungrier fridge or a duller day leaves a shortfall" {
  tab = open_tab("/")
  enter(tab, fridge, "2475")
  expect text_of(tab, ".reason") == "The fridge is covered, with nothing to spare. {best_case}"
  enter(tab, sun_hours, "4")
  expect text_of(tab, ".reason") == "Even so, the fridge is 495 Wh short each day. {best_case}"
}

test "a fridge that's one watt-hour short isn't called covered" {
  tab = open_tab("/")
  enter(tab, fridge, "2476")
  expect text_of(tab, ".reason") == "Even so, the fridge is 1 Wh short each day. {best_case}"
}

test "a lone panel falls short, and more controllers wouldn't help it" {
  set_time_limit(120s)
  tab = open_panels([standard])
  expect text_of(tab, ".verdict h2") == "Series"
  expect text_of(tab, ".reason")
    == "Even so, the fridge is 1,300 Wh short each day. More controllers would add nothing. {best_case}"
}

test "a wiring that's over a limit is marked, and is never suggested" {
  tab = open_tab("/")
  enter(tab, max_amps, "41.9")
  expect text_of(tab, ".wiring .badge") == "Over the limit: 42 A | Best"
  expect text_of(tab, ".reason") == "The fridge is covered, with 275 Wh to spare. {best_case}"
  enter(tab, max_volts, "24")
  expect text_of(tab, ".verdict h2") == "None is safe"
  expect text_of(tab, ".wiring .badge")
    == "Over the limit: 96.8 V | Over the limit: 24.2 V, 42 A | Over the limit: 24.2 V"
}

test "series is suggested when parallel gives more but is over a limit" {
  tab = open_tab("/")
  enter(tab, fridge, "2000")
  enter(tab, max_amps, "30")
  expect text_of(tab, ".wiring.unsafe strong") == "Parallel"
  expect text_of(tab, ".verdict h2") == "Separate controllers"
  expect text_of(tab, ".reason")
    == "The fridge is covered, with 475 Wh to spare. One controller would do too, in series. {best_case}"
}

test "a bare roof gets no recommendation, until it has a panel" {
  tab = open_tab("/")
  tab.click("Panels")
  for corner in [(4, 3), (14, 3), (4, 11), (14, 11)] {
    drag(tab, [corner])
    tab.click("Remove")
  }

  expect text_of(tab, ".verdict h2") == "No panels yet" and tab.count(css(".wiring .badge")) == 0
  add_panel(tab, large)
  expect text_of(tab, ".verdict h2") == "Series" and panel_watts(tab) == [300]
}

test "the verdict and the card say what ordinary controllers would give" {
  tab = open_with_battery("12 V")
  expect text_of(tab, ".verdict h2") == "Separate controllers"
  expect text_of(tab, ".reason")
    == "The fridge is covered, with 275 Wh to spare. One controller would do too, in parallel. Separate controllers must be able to step the voltage up. Ordinary ones would give 2,385 Wh."
  expect Wiring.all.map(wiring => text_of(tab, ".wiring-{wiring.name} .step-up"))
    == ["", "", step_up_note("2,385 Wh")]
}

test "the verdict counts only what the charge current passes on" {
  set_time_limit(120s)
  tab = open_with_battery("12 V")
  tab.type(charge_amps, "15 A")
  expect text_of(tab, ".reason")
    == "The fridge is covered, with 275 Wh to spare. {step_up_note("2,385 Wh")}"
  enter(tab, charge_amps, "10")
  tab.click(css(".wiring-separate"))
  expect text_of(tab, ".reason")
    == "Even so, the fridge is 25 Wh short each day. {step_up_note("2,085 Wh")}"
}

test "a verdict for series leaves stepping up to the card" {
  set_time_limit(120s)
  tab = open_with_battery("24 V")
  open_example(tab, "Odd panels")
  expect text_of(tab, ".verdict h2") == "Series"
  expect text_of(tab, ".reason")
    == "The fridge is covered, with 1,000 Wh to spare. More controllers would add nothing."
  expect text_of(tab, ".step-up") == step_up_note("1,500 Wh")
}

test "one panel with a dark cell covers a small fridge only if its voltage is stepped up" {
  set_time_limit(120s)
  var plan = Plan { settings: Settings { fridge_watt_hours: 400 } }
  expect plan.layout.add(Panel(:standard, 0, 0))
  for time in Time.all { plan.paint(time, [Square { x: 0, y: 0 }], :deep) }
  tab = open_plan(plan)
  expect text_of(tab, ".energy") == "450 Wh | 450 Wh | 450 Wh"
  expect text_of(tab, ".verdict h2") == "Series" and text_of(tab, ".step-up") == ""

  choose_battery(tab, "12 V")
  expect text_of(tab, ".energy") == "90 Wh | 90 Wh | 450 Wh"
  expect text_of(tab, ".verdict h2") == "Separate controllers"
  expect text_of(tab, ".reason")
    == "The fridge is covered, with 50 Wh to spare. {step_up_note("90 Wh")}"

  for time in Time.all {
    tab.click(time.label)
    tab.click("Clear {time.name}")
  }

  expect text_of(tab, ".energy") == "900 Wh | 900 Wh | 900 Wh"
  expect text_of(tab, ".amp-hours") == "75 Ah | 75 Ah | 75 Ah"
  expect not text_of(tab, ".verdict, .wiring").contains("step")
}

fn darken_one_cell_all_day(tab: BrowserTab) {
  tab.click("Brush")
  tab.click("Deep")
  drag_all_day(tab, [(0, 0)])
}

test "parallel is suggested with a diode for the panel that the others would drive backwards" {
  set_time_limit(120s)
  tab = open_panels([large, large, large, compact])
  expect text_of(tab, ".energy") == "5,300 Wh | 4,500 Wh | 5,300 Wh"
  expect text_of(tab, ".wiring.unsafe strong") == "Series"
  expect text_of(tab, ".verdict h2") == "Separate controllers"
  expect text_of(tab, ".reason")
    == "The fridge is covered, with 3,100 Wh to spare. One controller would do too, in parallel. "
      + "In parallel, put a blocking diode on #4, or current can flow backwards. {best_case}"
  expect_card_to_name(tab, "#4")

  relabel(tab, [(vmp, "16"), (voc, "29.99")])
  tab.type(fridge, "4600")
  expect text_of(tab, ".reason") == "The fridge is covered, with 700 Wh to spare. {best_case}"
  expect_card_to_name(tab, "#4")
  relabel(tab, [(vmp, "16"), (voc, "30")])
  expect cards_with_a_diode(tab).is_empty()
}

test "every panel that needs a diode is named, in order, as panels are removed" {
  set_time_limit(120s)
  tab = open_panels([compact, large, standard, wide])
  expect text_of(tab, ".energy") == "4,400 Wh | 3,200 Wh | 4,400 Wh"
  expect tab.has_text(css(".reason"), diode_on("#1, #3 and #4"))
  expect_card_to_name(tab, "#1, #3 and #4")

  drag(tab, [(1, 5)])
  tab.click("Remove")
  expect text_of(tab, ".tag") == "#1 · 160 W | #2 · 180 W | #3 · 240 W"
  expect_card_to_name(tab, "#1 and #2")

  drag(tab, [(1, 11)])
  tab.click("Remove")
  expect text_of(tab, ".tag") == "#1 · 160 W | #2 · 180 W"
  expect not text_of(tab, ".verdict, .wiring").contains("diode")
}

test "parallel is recommended with a diode, though shade brings the voltages together" {
  set_time_limit(120s)
  tab = open_panels([large, standard])
  relabel(tab, [(vmp, "20"), (voc, "24")])
  darken_one_cell_all_day(tab)
  enter(tab, fridge, "1500")
  enter(tab, max_volts, "60")
  choose_battery(tab, "12 V")
  expect text_of(tab, ".energy") == "2,000 Wh | 2,000 Wh | 2,000 Wh"
  expect text_of(tab, ".wiring.unsafe strong") == "Series"
  expect text_of(tab, ".verdict h2") == "Parallel"
  expect text_of(tab, ".reason")
    == "The fridge is covered, with 500 Wh to spare. More controllers would add nothing. "
      + "In parallel, put a blocking diode on #2, or current can flow backwards."
}

test "the suggestion's diode comes before the best wiring's stepping up" {
  set_time_limit(120s)
  tab = open_panels([large, large, large, compact])
  choose_battery(tab, "24 V")
  expect text_of(tab, ".energy") == "5,300 Wh | 4,500 Wh | 5,300 Wh"
  expect text_of(tab, ".amp-hours") == "221 Ah | 188 Ah | 221 Ah"
  expect text_of(tab, ".verdict h2") == "Separate controllers"
  expect text_of(tab, ".reason")
    == "The fridge is covered, with 3,100 Wh to spare. One controller would do too, in parallel. "
      + "{diode_on("#4")} {step_up_note("4,500 Wh")}"
}

test "a verdict for series leaves the diodes to the card, which names them last" {
  tab = open_tab("/")
  open_example(tab, "Odd panels")
  enter(tab, fridge, "3000")
  expect text_of(tab, ".wiring-parallel .energy") == "2,400 Wh"
  expect text_of(tab, ".wiring-parallel").ends_with(
    "Add 1 more panel like #3, in full sun, to cover the fridge. {diode_on("#1 and #2")}"
  )
  expect text_of(tab, ".verdict h2") == "Series"
  expect text_of(tab, ".reason")
    == "The fridge is covered, with 200 Wh to spare. More controllers would add nothing. {best_case}"
}

test "with no battery set, a recommendation says that it's a best case" {
  set_time_limit(120s)
  tab = open_bare_roof()
  expect not text_of(tab, ".verdict").contains("battery")
  add_panel(tab, standard)
  darken_one_cell_all_day(tab)
  enter(tab, fridge, "400")
  expect text_of(tab, ".verdict h2") == "Series"
  hopeful = "The fridge is covered, with 50 Wh to spare. More controllers would add nothing. "
    + "No battery is set, so these figures are a best case."
  expect text_of(tab, ".reason") == hopeful

  choose_battery(tab, "12 V")
  expect text_of(tab, ".energy") == "90 Wh | 90 Wh | 450 Wh"
  expect not text_of(tab, ".verdict").contains("best case")
  choose_battery(tab, "Not set")
  expect text_of(tab, ".reason") == hopeful

  enter(tab, max_volts, "20")
  expect text_of(tab, ".verdict h2") == "None is safe"
  expect not text_of(tab, ".verdict").contains("battery")
}

// Random boats, with and without a battery. On half of them, the limits rule out series and the
// fridge is small, so that parallel is often suggested. A third of them need no diode.
fn boats() -> List<Plan> {
  List.filled_by(24, number => {
    seed = u32(number)
    var plan = if number % 2 == 0 { random_plan(seed) } else { random_plan_with_battery(seed) }
    if number % 4 < 2 {
      plan.settings.max_volts = 50
      plan.settings.max_amps = 60
      plan.settings.fridge_watt_hours = 100
    }

    if number % 3 == 0 {
      for was in copy plan.layout.panels {
        rating = Rating { ..was.rating, open_volts: 36 }
        expect plan.layout.exchange(was, Panel { ..was, rating }) is not none
      }
    }

    plan
  })
}

// The rule as README.md gives it, for each pair of panels.
fn driven_backwards(plan: Plan) -> List<Int> {
  var numbers = List<Int>()
  for i, weak in plan.layout.panels {
    for j, strong in plan.layout.panels {
      is_driven = i != j and weak.rating.open_volts < strong.rating.volts
      if is_driven and not numbers.has(i + 1) { numbers.push(i + 1) }
    }
  }

  numbers
}

fn named_for_a_diode(text: Str) -> List<Int> {
  (_, some(rest)) = text.cut_text("blocking diode on ") else return []
  rest.cut('.').0
    .replace(",", "")
    .words()
    .list()
    .filter_map(word => word.strip_prefix("#")?.to_int())
}

test "wherever parallel is offered, just the panels that would be driven backwards are named" {
  set_time_limit(120s)
  tab = open_tab("/")
  var seen = Set<(Bool, Bool)>()
  for plan in boats() {
    store_plan(tab, plan)
    at_risk = driven_backwards(plan)
    expect named_for_a_diode(text_of(tab, ".wiring-parallel")) == at_risk
    expect not text_of(tab, ".wiring:not(.wiring-parallel)").contains("diode")

    verdict = text_of(tab, ".verdict")
    is_offered = verdict.cut_text("In parallel, put").0.lower_ascii().contains("parallel")
    expect named_for_a_diode(verdict) == if is_offered { at_risk } else { [] }
    seen.add((is_offered, at_risk.is_empty()))
  }

  expect seen.size == 4
}

test "a verdict ends as a best case just when it recommends a wiring with no battery set" {
  set_time_limit(120s)
  tab = open_tab("/")
  var headings = Set<Text>()
  for plan in boats() + Example.all.map(example => example.plan()) {
    store_plan(tab, plan)
    (heading, reason) = (text_of(tab, ".verdict h2"), text_of(tab, ".reason"))
    if plan.settings.battery is none and Wiring.all.any(wiring => wiring.label == heading) {
      expect reason.ends_with(". {best_case}")
    } else {
      expect not reason.contains("battery")
    }

    if plan.settings.battery is none { headings.add(heading) }
  }

  // That's each wiring, "None is safe" and "No panels yet".
  expect headings.size == 5
}
