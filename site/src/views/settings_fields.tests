import test_tabs { BrowserTab, css, open_blank_tab, open_tab }
import ../helpers {
  best_case, charge_amps, choose_battery, enter, fridge, max_amps, max_volts, sun_hours, text_of,
}
import ../rules/advice
import ../rules/examples
import ../rules/panel { Hundredths }
import ../rules/planning { Plan }
import ../rules/settings { Settings, Tenths }
import ../rules/wiring { Wiring }

with test_tabs

test "full sun takes two decimals" {
  tab = open_tab("/")
  enter(tab, sun_hours, "4.75")
  for _ in 0..2 {
    // That's 810 W, 954 W and 990 W, for 2.375 hours.
    expect text_of(tab, ".energy") == "1,924 Wh | 2,266 Wh | 2,351 Wh"
    expect tab.has_text(css(".reason"), "with 151 Wh to spare") and tab.value(sun_hours) == "4.75"
    tab.reload()
  }
}

test "an entry that makes no sense changes nothing" {
  tab = open_tab("/")
  for typed in ["", "0", "-5", "lots"] {
    enter(tab, fridge, typed)
    expect tab.has_text(css(".reason"), "275 Wh to spare")
  }
}

test "a wiring isn't suggested over the limit that's in the field, even before Enter" {
  tab = open_tab("/")
  tab.type(max_amps, "30")
  expect text_of(tab, ".reason") == "The fridge is covered, with 275 Wh to spare. {best_case}"

  // A finger that paints leaves the focus in the field.
  tab.finger_down(css(".roof"), 1.5, 1.5)
  tab.finger_move(css(".roof"), 1.5, 8.5)
  tab.finger_up()
  expect tab.value(max_amps) == "30"
  expect text_of(tab, ".wiring-parallel .badge") == "Over the limit: 42 A"
}

fn tenths_in(tab: BrowserTab, field: Str) -> Tenths {
  Tenths.read(tab.value(field)) else panic("{field} holds a number")
}

fn expect_cards_to_follow_fields(tab: BrowserTab) {
  settings = Settings {
    fridge_watt_hours: tenths_in(tab, fridge).units / 10,
    sun_hours: Hundredths.units(tenths_in(tab, sun_hours).units * 10),
    max_volts: tenths_in(tab, max_volts),
    max_amps: tenths_in(tab, max_amps),
  }

  expect_cards(tab, settings)
}

// The cards are those of the first example, under these settings.
fn expect_cards(tab: BrowserTab, settings: Settings) {
  plan = Plan { ..examples.one_rope(), settings }
  expect tab.texts(css(".covered"))
    == Wiring.all.map(wiring => "{advice.percent_covered(plan, wiring)}% of the fridge's use")
  refused = Wiring.all.filter(wiring => not advice.is_allowed(plan, wiring)).map(it => it.label)
  expect text_of(tab, ".wiring.unsafe strong") == refused.join(" | ")
}

test "the comparison goes by what the fields show, however an entry begins and ends" {
  set_time_limit(120s)
  (field, typed) = each((fridge, "900"), (sun_hours, "3.5"), (max_volts, "75"), (max_amps, "30"))
  tab = open_tab("/")
  before = tab.value(field)
  for ending in ["enter", "tab"] {
    tab.type(field, typed)
    expect tab.value(field) == typed
    expect_cards_to_follow_fields(tab)
    tab.press(ending)
    expect_cards_to_follow_fields(tab)
    tab.click("Undo")
    expect tab.value(field) == before and tab.is_disabled("Undo")
    expect_cards_to_follow_fields(tab)
  }

  // An entry that's rubbed out, or that stops making sense, leaves nothing behind.
  for keys in [List.filled(typed.size, "backspace"), ["x"]] {
    tab.type(field, typed)
    for key in keys + ["tab"] { tab.press(key) }
    expect tab.value(field) == before and tab.is_disabled("Undo")
    expect_cards_to_follow_fields(tab)
  }
}

test "an entry that's refused is put back, with a notice that says why" {
  (field, typed, rule) = each(
    (fridge, "850.5", "The fridge's use is a whole number from 1 to 99999."),
    (sun_hours, "4.755", "Full sun is from 0.1 to 12 hours, with at most two decimals."),
    (sun_hours, "12.01", "Full sun is from 0.1 to 12 hours, with at most two decimals."),
    (sun_hours, "0.09", "Full sun is from 0.1 to 12 hours, with at most two decimals."),
    (max_volts, "0", "A limit is from 0.1 to 9999, with at most one decimal."),
    (max_amps, "41.95", "A limit is from 0.1 to 9999, with at most one decimal."),
  )
  tab = open_tab("/")
  before = tab.value(field)
  tab.type(field, typed)
  expect text_of(tab, ".problem").starts_with(rule)
  tab.press("tab")
  expect tab.value(field) == before and tab.is_visible("That entry wasn't used. {rule}")
}

test "a limit counts with its unit, as soon as it's typed" {
  tab = open_tab("/")
  tab.type(max_amps, each("30 A", "30a"))
  expect text_of(tab, ".wiring-parallel .badge") == "Over the limit: 42 A"
  expect text_of(tab, ".verdict h2") == "Separate controllers"
  expect text_of(tab, ".reason") == "The fridge is covered, with 275 Wh to spare. {best_case}"
  tab.press("enter")
  tab.reload()
  expect tab.value(max_amps) == "30.0"
}

test "a limit in the wrong unit has a message until it's put back" {
  tab = open_tab("/")
  message =
    "A limit is from 0.1 to 9999, with at most one decimal. It may end in A. 50 A is still in use."
  tab.type(max_amps, "30 V")
  expect text_of(tab, ".fields .problem") == message
  tab.press("enter")
  expect text_of(tab, ".fields .problem") == message
  expect not tab.screen().contains("isn't valid")
  tab.press("tab")
  expect tab.value(max_amps) == "50.0" and tab.is_disabled("Undo")
  expect not tab.screen().contains("still in use")
}

// A field, what it holds on a fresh page, a number for it, and the settings that this makes.
data Trial { field: Str, at_first: Str, number: Str, made: Settings, units: List<Str> = [] }

test "whatever a field holds, either it counts or a message says what's in use" {
  set_time_limit(120s)
  trial = each(
    Trial {
      field: fridge,
      at_first: "2200 Wh/day",
      number: "900",
      made: Settings { fridge_watt_hours: 900 },
    },
    Trial {
      field: sun_hours,
      at_first: "5 h/day",
      number: "3.5",
      made: Settings { sun_hours: 3.5 },
    },
    Trial {
      field: max_volts,
      at_first: "100 V",
      number: "96.7",
      made: Settings { max_volts: 96.7 },
      units: ["V", "v"],
    },
    Trial {
      field: max_amps,
      at_first: "50 A",
      number: "30",
      made: Settings { max_amps: 30 },
      units: ["A", "a"],
    },
  )
  tab = open_tab("/")
  for typed in ["", " ", "0", "-5", "100000", "1.234", "V", "A"] {
    tab.type(trial.field, typed)
    expect_message(tab, trial)
    tab.press("enter")
    expect_message(tab, trial)
  }

  for ending in [
    "", " ", "V", " V", "v", " v ", "A", " A", "a", " a ", " kV", "mA", "VA", "AA", " 1",
  ] {
    tab.type(trial.field, trial.number + ending)
    if ending.is_blank() or trial.units.has(ending.trim()) {
      expect_cards(tab, trial.made)
      expect tab.count(css(".fields .problem, [aria-invalid=true]")) == 0
    } else {
      expect_message(tab, trial)
    }
  }
}

fn expect_message(tab: BrowserTab, trial: Trial) {
  expect_cards(tab, Settings {})
  expect tab.count(css(".fields .problem")) == 1 and tab.is_disabled("Undo")
  described_by = tab.attribute(trial.field, "aria-describedby") else panic("it has a message")
  expect text_of(tab, "#{described_by}").ends_with(". {trial.at_first} is still in use.")
  expect tab.attribute(trial.field, "aria-invalid") == "true"
  expect not tab.screen().contains("isn't valid")
}

test "a number may be written as the reader's language writes it" {
  set_time_limit(120s)
  (language, entries) = each(
    (
      "en-US",
      [(max_amps, "41,9", "50.0"), (max_volts, "1,000", "1000.0"), (fridge, "1,200", "1200")],
    ),
    ("de", [(max_amps, "41,9", "41.9"), (max_volts, "9,500", "100.0"), (fridge, "1.000", "2200")]),
    ("ar-EG", [(max_amps, "٣٠٫٥", "30.5"), (max_volts, "75.5", "75.5"), (fridge, "٩٠٠", "900")]),
  )
  tab = open_blank_tab()
  tab.set_language(language)
  tab.visit("/")
  for (field, typed, _) in entries { enter(tab, field, typed) }
  tab.reload()
  for (field, _, kept) in entries { expect tab.value(field) == kept }
}

test "the message names the last number that was finished, and outlasts another tab's change" {
  (first, second) = (open_tab("/"), open_tab("/"))
  enter(first, max_volts, "75.5 v")
  expect first.value(max_volts) == "75.5 v" and second.value(max_volts) == "75.5"
  first.type(max_volts, "60")
  first.press("x")
  enter(second, fridge, "900")
  expect text_of(first, ".problem strong") == "75.5 V is still in use."
  enter(second, max_volts, "80")
  expect first.value(max_volts) == "80.0" and first.count(css(".problem")) == 0
}

test "the charge current shows and counts only with a battery, and keeps its number" {
  set_time_limit(120s)
  tab = open_tab("/")
  expect not tab.is_visible(charge_amps)
  choose_battery(tab, "12 V")
  expect tab.is_visible(charge_amps) and tab.value(charge_amps) == "50.0"
  enter(tab, charge_amps, "10")
  expect text_of(tab, ".energy") == "900 Wh | 900 Wh | 2,175 Wh"
  choose_battery(tab, "Not set")
  expect text_of(tab, ".energy") == "2,025 Wh | 2,385 Wh | 2,475 Wh"
  expect not tab.is_visible(charge_amps)
  choose_battery(tab, "12 V")
  expect tab.value(charge_amps) == "10.0"

  tab.type(charge_amps, "15 V")
  expect text_of(tab, ".problem")
    == "The charge current is from 0.1 to 9999, with at most one decimal. It may end in A. 10 A is still in use."
  expect text_of(tab, ".energy") == "900 Wh | 900 Wh | 2,175 Wh"
}
