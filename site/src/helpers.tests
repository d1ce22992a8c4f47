// What the page tests share. The page opens at noon, with four panels of 18 V and 10 A in series.
// Their corners are at (4, 3), (14, 3), (4, 11) and (14, 11), and medium shade leaves a chain 4 A.
import json
import test_tabs { BrowserTab, css, open_tab }
import ./rules/planning { Plan }
import ./rules/shading { Time }
import ./rules/wiring { Wiring }

// The settings' fields.
pub const fridge = "Fridge uses Wh/day"
pub const sun_hours = "Full sun h/day"
pub const max_volts = "Controller max input voltage V"
pub const max_amps = "Controller max input current A"
pub const charge_amps = "Charge current A"

// The fields in "Edit label".
pub const vmp = "Working voltage, Vmp V"
pub const imp = "Working current, Imp A"
pub const voc = "Open circuit, Voc V"
pub const isc = "Short circuit, Isc A"

// The choices in "Add panel".
pub const compact = "160 W, 32 cells in 2 chains"
pub const standard = "180 W, 36 cells in 2 chains"
pub const wide = "240 W, 48 cells in 3 chains"
pub const large = "300 W, 60 cells in 3 chains"

// How a recommendation ends until a battery is set.
pub const best_case = "No battery is set, so these figures are a best case."

// The page hears this as another tab's change. With `is_heard: false`, the news hasn't come yet.
pub fn store_plan(tab: BrowserTab, plan: Plan, is_heard: Bool = true) {
  store_text(tab, json.encode(plan), is_heard: is_heard)
}

pub fn store_text(tab: BrowserTab, text: Str, is_heard: Bool = true) {
  tab.store(:unsent, "plan", text, is_heard: is_heard)
}

pub fn stored_text(tab: BrowserTab) -> Text? { tab.stored(:unsent, "plan") }

pub fn stored_plan(tab: BrowserTab) -> Plan {
  json.decode<Plan>(stored_text(tab) else panic("the plan was saved"))
}

pub fn open_plan(plan: Plan) -> BrowserTab {
  tab = open_tab("/")  // A blank tab can't reach :unsent.
  store_plan(tab, plan)
  tab.reload()
  tab
}

pub fn open_example(tab: BrowserTab, name: Str) {
  tab.click("Examples")
  tab.click(name)
}

pub fn open_bare_roof() -> BrowserTab {
  tab = open_tab("/")
  open_example(tab, "A bare roof")
  tab
}

// The first panel's corner is at (0, 0), and the last panel is selected.
pub fn open_panels(descriptions: [Str]) -> BrowserTab {
  tab = open_bare_roof()
  for description in descriptions { add_panel(tab, description) }
  tab
}

pub fn open_with_battery(battery: Str) -> BrowserTab {
  tab = open_tab("/")
  choose_battery(tab, battery)
  tab
}

// The watts on each panel's tag.
pub fn panel_watts(tab: BrowserTab) -> List<Int> {
  tab.texts(css(".tag")).map(tag => tag.words().list()[2].to_int() else panic("a tag has watts"))
}

pub fn text_of(tab: BrowserTab, selector: Str) -> Text { tab.texts(css(selector)).join(" | ") }

pub fn enter(tab: BrowserTab, field: Str, text: Str) {
  tab.type(field, text)
  tab.press("enter")
}

pub fn choose_battery(tab: BrowserTab, label: Str) { tab.type("Battery", label) }

// Points at the middle of a square of the roof.
pub fn point(tab: BrowserTab, square: (Int, Int)) {
  tab.point_at(css(".roof"), F64(square.0) + 0.5, F64(square.1) + 0.5)
}

// Presses on the first square and moves through the rest, without letting go.
pub fn hold(tab: BrowserTab, path: [(Int, Int)]) {
  point(tab, path[0])
  tab.pointer_down()
  for square in path[1..] { point(tab, square) }
}

pub fn drag(tab: BrowserTab, path: [(Int, Int)]) {
  hold(tab, path)
  tab.pointer_up()
}

// Makes the same stroke at each time of day, and leaves the afternoon showing.
pub fn drag_all_day(tab: BrowserTab, path: [(Int, Int)]) {
  for time in Time.all {
    tab.click(time.label)
    drag(tab, path)
  }
}

pub fn add_panel(tab: BrowserTab, description: Str) {
  tab.click("Panels")
  tab.click("Add panel")
  tab.click(description)
}

// Types each figure into its field of the selected panel's label, and saves that.
pub fn relabel(tab: BrowserTab, figures: [(Str, Str)]) {
  tab.click("Edit label")
  for (field, figure) in figures { tab.type(field, figure) }
  tab.click("Save")
}

// The numbers in an attribute, such as a path or a style, each to three decimals.
pub fn numbers(tab: BrowserTab, selector: Str, name: Str) -> List<F64> {
  text = tab.attribute(css(selector), name) else panic("{selector} has no {name}")
  var spaced = ""
  for c in text.chars {
    spaced.add(if c == '-' { " -" } else if c.is_digit() or c == '.' { "{c}" } else { " " })
  }

  rounded(spaced.words().list().filter_map(word => word.to_float()))
}

pub fn rounded(figures: [F64]) -> List<F64> { figures.map(it => (it * 1000.0).round() / 1000.0) }

// A rectangle's x, y, width and height.
pub fn box_of(tab: BrowserTab, selector: Str) -> List<F64> {
  ["x", "y", "width", "height"].flat_map(name => numbers(tab, selector, name))
}

pub fn step_up_note(ordinary: Str) -> Text {
  "Separate controllers must be able to step the voltage up. Ordinary ones would give {ordinary}."
}

pub fn diode_on(panels: Str) -> Text {
  "In parallel, put a blocking diode on {panels}, or current can flow backwards."
}

pub fn cards_with_a_diode(tab: BrowserTab) -> List<Text> {
  tab.texts(css(".wiring", showing: "diode"))
}

pub fn expect_card_to_name(tab: BrowserTab, panels: Str) {
  cards = cards_with_a_diode(tab)
  expect cards.size == 1
    and cards[0].starts_with("Parallel")
    and cards[0].ends_with(diode_on(panels))
}

// How many more panels each card says to add. A count of 0 stands for a card that has no line.
pub fn expect_to_add(tab: BrowserTab, counts: [Int], like: Int = 1) {
  expected = counts.map(count => match count {
    0 => ""
    1 => "Add 1 more panel like #{like}, in full sun, to cover the fridge."
    else => "Add {count} more panels like #{like}, in full sun, to cover the fridge."
  })

  expect Wiring.all.map(wiring => text_of(tab, ".wiring-{wiring.name} .more-panels")) == expected
}
