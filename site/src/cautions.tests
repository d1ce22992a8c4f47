// What the verdict and the cards say beside their figures, so that nobody is misled by those.
import test_tabs { BrowserTab, css, open_tab }
import ./helpers {
  add_panel, best_case, cards_with_a_diode, choose_battery, compact, diode_on, drag, drag_all_day,
  enter, expect_card_to_name, fridge, large, max_volts, open_bare_roof, open_panels, relabel,
  standard, store_plan, text_of, vmp, voc, wide,
}
import ./rules/examples { Example }
import ./rules/panel { Panel, Rating }
import ./rules/planning { Plan }
import ./rules/wiring { Wiring }
import ./samples { random_plan, random_plan_with_battery }

with test_tabs

fn darken_one_cell_all_day(tab: BrowserTab) {
  tab.click("Brush")
  tab.click("Deep")
  drag_all_day(tab, [(0, 0)])
}

test "parallel is suggested with a diode for the panel that the others would drive backwards" {
  set_time_limit(120s)
  tab = open_panels([large, large, large, compact])
  expect text_of(tab, ".energy") == "5,300 Wh | 4,500 Wh | 5,300 Wh"
  expect text_of(tab, ".choice.unsafe strong") == "Series"
  expect text_of(tab, ".verdict h2") == "Separate controllers"
  expect text_of(tab, ".reason")
    == "The fridge is covered, with 3,100 Wh to spare. One controller would do too, in parallel. "
      + "In parallel, put a blocking diode on #4, or current can flow backwards. {best_case}"
  expect_card_to_name(tab, "#4")

  relabel(tab, [(vmp, "16"), (voc, "29.99")])
  tab.type(fridge, "4600")
  expect text_of(tab, ".reason") == "The fridge is covered, with 700 Wh to spare. {best_case}"
  expect_card_to_name(tab, "#4")
  relabel(tab, [(vmp, "16"), (voc, "30")])
  expect cards_with_a_diode(tab).is_empty()
}

test "every panel that needs a diode is named, in order, as panels are removed" {
  set_time_limit(120s)
  tab = open_panels([compact, large, standard, wide])
  expect text_of(tab, ".energy") == "4,400 Wh | 3,200 Wh | 4,400 Wh"
  expect tab.has_text(css(".reason"), diode_on("#1, #3 and #4"))
  expect_card_to_name(tab, "#1, #3 and #4")

  drag(tab, [(1, 5)])
  tab.click("Remove")
  expect text_of(tab, ".tag") == "#1 · 160 W | #2 · 180 W | #3 · 240 W"
  expect_card_to_name(tab, "#1 and #2")

  drag(tab, [(1, 11)])
  tab.click("Remove")
  expect text_of(tab, ".tag") == "#1 · 160 W | #2 · 180 W"
  expect not text_of(tab, ".verdict, .choice").contains("diode")
}

test "parallel is recommended with a diode, though shade brings the voltages together" {
  set_time_limit(120s)
  tab = open_panels([large, standard])
  relabel(tab, [(vmp, "20"), (voc, "24")])
  darken_one_cell_all_day(tab)
  enter(tab, fridge, "1500")
  enter(tab, max_volts, "60")
  choose_battery(tab, "12 V")
  expect text_of(tab, ".energy") == "2,000 Wh | 2,000 Wh | 2,000 Wh"
  expect text_of(tab, ".choice.unsafe strong") == "Series"
  expect text_of(tab, ".verdict h2") == "Parallel"
  expect text_of(tab, ".reason")
    == "The fridge is covered, with 500 Wh to spare. More controllers would add nothing. "
      + "In parallel, put a blocking diode on #2, or current can flow backwards."
}

test "the help says that the figures assume a diode" {
  tab = open_tab("/")
  tab.click(css("summary"))
  expect tab.has_text(css("details"), "The figures assume a blocking diode on each such panel")
}

test "with no battery set, a recommendation says that it's a best case" {
  set_time_limit(120s)
  tab = open_bare_roof()
  expect not text_of(tab, ".verdict").contains("battery")
  add_panel(tab, standard)
  darken_one_cell_all_day(tab)
  enter(tab, fridge, "400")
  expect text_of(tab, ".verdict h2") == "Series"
  hopeful = "The fridge is covered, with 50 Wh to spare. More controllers would add nothing. "
    + "No battery is set, so these figures are a best case."
  expect text_of(tab, ".reason") == hopeful

  choose_battery(tab, "12 V")
  expect text_of(tab, ".energy") == "90 Wh | 90 Wh | 450 Wh"
  expect not text_of(tab, ".verdict").contains("best case")
  choose_battery(tab, "Not set")
  expect text_of(tab, ".reason") == hopeful

  enter(tab, max_volts, "20")
  expect text_of(tab, ".verdict h2") == "None is safe"
  expect not text_of(tab, ".verdict").contains("battery")
}

// Random boats, with and without a battery. On half of them, the limits rule out series and the
// fridge is small, so that parallel is often suggested. A third of them need no diode.
fn boats() -> List<Plan> {
  List.filled_by(24, number => {
    seed = u32(number)
    var plan = if number % 2 == 0 { random_plan(seed) } else { random_plan_with_battery(seed) }
    if number % 4 < 2 {
      plan.settings.max_volts = 50
      plan.settings.max_amps = 60
      plan.settings.fridge_watt_hours = 100
    }

    if number % 3 == 0 {
      for was in copy plan.layout.panels {
        rating = Rating { ..was.rating, open_volts: 36 }
        expect plan.layout.exchange(was, Panel { ..was, rating }) is not none
      }
    }

    plan
  })
}

// The rule as README.md gives it, for each pair of panels.
fn driven_backwards(plan: Plan) -> List<Int> {
  var numbers = List<Int>()
  for i, weak in plan.layout.panels {
    for j, strong in plan.layout.panels {
      is_driven = i != j and weak.rating.open_volts < strong.rating.volts
      if is_driven and not numbers.has(i + 1) { numbers.push(i + 1) }
    }
  }

  numbers
}

fn named_for_a_diode(text: Str) -> List<Int> {
  (_, some(rest)) = text.cut_text("blocking diode on ") else return []
  rest.cut('.').0
    .replace(",", "")
    .words()
    .list()
    .filter_map(word => word.strip_prefix("#")?.to_int())
}

test "wherever parallel is offered, just the panels that would be driven backwards are named" {
  set_time_limit(120s)
  tab = open_tab("/")
  var seen = Set<(Bool, Bool)>()
  for plan in boats() {
    store_plan(tab, plan)
    at_risk = driven_backwards(plan)
    expect named_for_a_diode(text_of(tab, ".choice-parallel")) == at_risk
    expect not text_of(tab, ".choice:not(.choice-parallel)").contains("diode")

    verdict = text_of(tab, ".verdict")
    is_offered = verdict.cut_text("In parallel, put").0.lower_ascii().contains("parallel")
    expect named_for_a_diode(verdict) == if is_offered { at_risk } else { [] }
    seen.add((is_offered, at_risk.is_empty()))
  }

  expect seen.size == 4
}

test "a verdict ends as a best case just when it recommends a wiring with no battery set" {
  set_time_limit(120s)
  tab = open_tab("/")
  var headings = Set<Text>()
  for plan in boats() + Example.all.map(example => example.plan()) {
    store_plan(tab, plan)
    (heading, reason) = (text_of(tab, ".verdict h2"), text_of(tab, ".reason"))
    if plan.settings.battery is none and Wiring.all.any(wiring => wiring.label == heading) {
      expect reason.ends_with(". {best_case}")
    } else {
      expect not reason.contains("battery")
    }

    if plan.settings.battery is none { headings.add(heading) }
  }

  // That's each wiring, "None is safe" and "No panels yet".
  expect headings.size == 5
}
