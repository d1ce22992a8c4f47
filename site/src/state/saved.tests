// Saving: reloads, Undo, other tabs, plans that are older or can't be read, and crashes.
import json
import test_tabs { BrowserTab, TabStorageArea, css, open_blank_tab, open_tab }
import ../helpers {
  add_panel, charge_amps, choose_battery, compact, drag, enter, fridge, hold, imp, max_amps,
  max_volts, open_example, panel_watts, relabel, store_plan, store_text, stored_plan, stored_text,
  sun_hours, text_of,
}
import ../rules/panel { Hundredths }
import ../rules/settings { Settings }

with test_tabs

test "settings outlast a reload, and two tabs keep each other's changes" {
  (first, second) = (open_tab("/"), open_tab("/"))
  first.type(fridge, "900")
  enter(second, max_amps, "30")
  first.press("enter")
  second.reload()
  expect (second.value(fridge), second.value(max_amps)) == ("900", "30.0")
}

test "a limit that's still being typed outlasts a reload" {
  tab = open_tab("/")
  tab.type(max_amps, "30")
  tab.reload()
  expect tab.value(max_amps) == "30.0"
}

test "a battery adds amp-hours, can be undone, and outlasts a reload and an example" {
  tab = open_tab("/")
  expect tab.texts(css(".fields option")) == ["Not set", "12 V", "24 V", "48 V"]
  expect tab.value("Battery") == "" and text_of(tab, ".amp-hours") == ""
  choose_battery(tab, "12 V")
  expect text_of(tab, ".amp-hours") == "169 Ah | 199 Ah | 206 Ah"
  tab.click("Undo")
  expect tab.value("Battery") == "" and text_of(tab, ".amp-hours") == ""
  tab.click("Redo")
  tab.reload()
  expect tab.value("Battery") == "twelve"
  open_example(tab, "Odd panels")
  expect tab.value("Battery") == "twelve"
  choose_battery(tab, "Not set")
  expect text_of(tab, ".amp-hours") == ""
}

test "the charge current can be undone, and outlasts a reload and an example" {
  set_time_limit(120s)
  tab = open_tab("/")
  choose_battery(tab, "12 V")
  enter(tab, charge_amps, "7.5a")
  tab.click("Undo")
  expect tab.value(charge_amps) == "50.0"
  tab.click("Redo")
  open_example(tab, "Odd panels")
  tab.reload()
  expect tab.value(charge_amps) == "7.5"
}

test "a change can be undone and redone, until another tab makes one" {
  (first, second) = (open_tab("/"), open_tab("/"))
  enter(first, fridge, "900")
  first.click("Undo")
  expect first.value(fridge) == "2200" and first.is_disabled("Undo")
  first.click("Redo")
  expect first.value(fridge) == "900" and first.is_enabled("Undo")
  enter(second, max_amps, "30")
  expect first.is_disabled("Undo")
}

test "a limit that a finger's stroke finishes is a step of its own, before the stroke" {
  tab = open_tab("/")
  tab.type(max_amps, "15")
  tab.finger_down(css(".roof"), 16.5, 3.5)
  tab.finger_up()
  expect tab.texts(css(".cost strong"))[0] == "9 of 144 cells"
  tab.click("Undo")
  expect tab.texts(css(".cost strong"))[0] == "8 of 144 cells" and tab.value(max_amps) == "15"
  tab.click("Undo")
  expect tab.value(max_amps) == "50.0" and tab.is_disabled("Undo")
}

test "Undo keeps just the last 200 steps, and Redo brings them all back" {
  set_time_limit(10m)
  tab = open_tab("/")
  for use in 1001..=1201 { enter(tab, fridge, "{use}") }
  for use in reverse 1001..=1200 {
    tab.click("Undo")
    expect tab.value(fridge) == "{use}"
  }

  expect tab.is_disabled("Undo")
  for use in 1002..=1201 {
    tab.click("Redo")
    expect tab.value(fridge) == "{use}"
  }

  expect tab.is_disabled("Redo")
}

// Another tab lowers the limit, and the news hasn't reached this one.
fn lower_the_limit_unheard(tab: BrowserTab) {
  var theirs = stored_plan(tab)
  theirs.settings.max_amps = 30
  store_plan(tab, theirs, is_heard: false)
}

test "neither a change, Undo nor Redo loses a limit that another tab has just lowered" {
  tab = open_tab("/")
  enter(tab, fridge, "900")
  enter(tab, fridge, "800")
  tab.click("Undo")
  lower_the_limit_unheard(tab)
  tab.click(each("Clear noon", "Undo", "Redo"))
  tab.reload()
  expect (tab.value(fridge), tab.value(max_amps)) == ("900", "30.0")
}

test "a stroke is laid on top of what another tab saved while it was under way" {
  tab = open_tab("/")
  enter(tab, fridge, "900")
  hold(tab, [(16, 3)])
  lower_the_limit_unheard(tab)
  tab.pointer_up()
  tab.reload()
  expect tab.value(max_amps) == "30.0" and tab.texts(css(".cost strong"))[0] == "9 of 144 cells"
}

test "a panel that another tab removes while it's being carried stays removed" {
  tab = open_tab("/")
  tab.click("Panels")
  hold(tab, [(6, 4), (6, 1)])
  var theirs = examples.one_rope()
  theirs.layout.remove(copy theirs.layout.panels[0])
  store_plan(tab, theirs)
  tab.pointer_up()
  expect panel_watts(tab) == [180, 0, 180] and tab.is_disabled("Remove")
  expect stored_text(tab) == json.encode(theirs)
}

test "a charge current that's being typed is kept when another tab takes the battery away" {
  set_time_limit(120s)
  (first, second) = (open_tab("/"), open_tab("/"))
  choose_battery(first, "12 V")
  first.type(charge_amps, "15")
  choose_battery(second, "Not set")
  choose_battery(second, "12 V")
  enter(first, fridge, "900")
  for tab in [first, second] {
    expect tab.value(charge_amps) == "15.0" and tab.texts(css(".energy"))[0] == "1,350 Wh"
  }
}

test "a saved plan whose panels overlap isn't loaded" {
  tab = open_tab("/")
  enter(tab, fridge, "900")
  good = stored_text(tab) else panic("the plan was saved")
  store_text(tab, good.replace(`"x":14`, `"x":5`))
  tab.reload()
  expect tab.value(fridge) == "2200"
}

test "a saved plan that can't be read isn't swapped for an example without a word" {
  good = json.encode(examples.Example.boom.plan())
  tab = open_tab("/")
  expect not tab.screen().contains("couldn't be read")

  // Older pages saved to :local.
  area = each(TabStorageArea.unsent, :local)
  tab.store(area, "plan", each(good.first_bytes(200), good.replace(`"x":14`, `"x":5`)))
  tab.reload()
  expect text_of(tab, ".masthead [role=alert]")
    == "Your saved plan couldn't be read, so this is an example, with its own fridge and limits."
  tab.click("Clear noon")
  expect not tab.screen().contains("couldn't be read")
}

test "a plan that was saved with no battery, and either form of sun, opens as it did" {
  tab = open_tab("/")
  (roof, _) = json.encode(examples.one_rope()).cut_text(`"settings"`)
  settings = each(
    `{"fridge_watt_hours":900,"sun_hours":4.5,"max_volts":75.0,"max_amps":15.0}`,
    `{"stet_version":2,"fridge_watt_hours":900,"sun_hours":4.50,"max_volts":75.0,"max_amps":15.0}`,
  )
  tab.store(:local, "plan", roof + `"settings":` + settings + "}")
  for _ in 0..2 {
    tab.reload()
    expect [fridge, sun_hours, max_volts, max_amps].map(field => tab.value(field))
      == ["900", "4.50", "75.0", "15.0"]
    expect tab.texts(css(".energy")) == ["1,823 Wh", "2,147 Wh", "2,228 Wh"]
    expect tab.value("Battery") == "" and text_of(tab, ".amp-hours, [role=alert].warning") == ""

    // This saves it in today's form.
    enter(tab, fridge, "901")
    tab.click("Undo")
  }
}

fn older_plan() -> Plan {
  Plan {
    ..examples.Example.boom.plan(),
    settings: Settings { max_amps: 30, battery: :twenty_four },
  }
}

fn open_older_plan() -> BrowserTab {
  tab = open_blank_tab()
  tab.store(:local, "plan", json.encode(older_plan()))
  tab.visit("/")
  tab
}

test "a plan that an older page saved opens whole, and gives way to the first change" {
  tab = open_older_plan()
  expect (tab.value(max_amps), tab.value("Battery")) == ("30.0", "twenty_four")
  expect stored_text(tab) is none
  enter(tab, max_amps, "20")
  tab.reload()
  var changed = older_plan()
  changed.settings.max_amps = 20
  expect tab.value(max_amps) == "20.0" and stored_text(tab) == json.encode(changed)
}

test "the first change keeps what an older page's tab has just saved" {
  tab = open_tab("/")
  tab.store(:local, "plan", json.encode(older_plan()), is_heard: each(true, false))
  enter(tab, fridge, "900")
  expect (tab.value(fridge), tab.value(max_amps)) == ("900", "30.0")
}

test "an older page's plan doesn't come back in place of one that can't be read" {
  tab = open_older_plan()
  store_text(tab, "[")
  tab.reload()
  expect tab.value(max_amps) == "50.0" and tab.screen().contains("couldn't be read")
}

test "changes to an older page's plan still count while storage is full" {
  tab = open_older_plan()
  tab.set_storage_full(true)
  enter(tab, max_amps, "20")
  enter(tab, fridge, "900")
  expect [fridge, max_amps].map(field => Hundredths.read(tab.value(field))) == [900, 20]
  expect tab.screen().contains("couldn't be saved")
}

type Change =
  | setting
  | battery
  | stroke
  | clear
  | add
  | move
  | turn
  | relabel
  | remove
  | example
  | undo
  | redo
  | limit_and_finger

fn make(tab: BrowserTab, change: Change) {
  if change is :move | :turn | :relabel | :remove {
    tab.click("Panels")
    drag(tab, [(6, 4)])
  }

  match change {
    :setting => enter(tab, max_amps, "15")
    :battery => choose_battery(tab, "24 V")
    :stroke => drag(tab, [(16, 3)])
    :clear => tab.click("Clear noon")
    :add => add_panel(tab, compact)
    :move => drag(tab, [(6, 4), (2, 1)])
    :turn => tab.click("Turn")
    :relabel => relabel(tab, [(imp, "5")])
    :remove => tab.click("Remove")
    :example => open_example(tab, "Odd panels")
    :undo | :redo => {
      enter(tab, max_amps, "15")
      enter(tab, max_amps, "30")
      tab.click("Undo")
      if change == :redo { tab.click("Redo") }
    }

    // A finger that paints leaves the focus in the field.
    :limit_and_finger => {
      tab.type(max_amps, "15")
      tab.finger_down(css(".roof"), 16.5, 3.5)
      tab.finger_up()
    }
  }
}

// A killed browser is only sure to keep :unsent, and gives the page no chance to save.
// test/killed_browser.mjs kills a real one.
fn open_after_a_crash(tab: BrowserTab) -> BrowserTab {
  for area in [TabStorageArea.local, :device] {
    for key in tab.stored_keys(area) { tab.store(area, key, none, is_heard: false) }
  }

  open_tab("/")
}

test "every kind of change outlasts a crash" {
  set_time_limit(120s)
  tab = open_tab("/")
  at_first = text_of(tab, ".figures tbody")
  make(tab, Change.all[each(0..Change.all.size)])
  changed = text_of(tab, ".figures tbody")
  expect changed != at_first and text_of(open_after_a_crash(tab), ".figures tbody") == changed
}
