import json
import test_tabs { BrowserTab, css, open_tab, wait }
import ../helpers { enter, fridge, max_amps, max_volts, open_example, store_plan, stored_text }

with test_tabs

test "a lesson says to compare the wirings, and doesn't pick one that's over a limit" {
  tab = open_tab("/")
  enter(tab, max_volts, "75")
  open_example(tab, "Under the boom")
  expect tab.is_visible(
    "Each shaded panel needs its dark chain to keep up the voltage. Compare the wirings."
  )
  enter(tab, max_amps, "30")
  open_example(tab, "A thin awning")
  expect tab.is_visible("Two dim panels hold back the two in full sun. Compare the wirings.")
}

fn lessons_on_screen(tab: BrowserTab) -> List<Example> {
  screen = tab.screen()
  Example.all.filter(example => screen.contains(example.lesson))
}

test "a lesson goes when another example is loaded, and on Undo" {
  tab = open_tab("/")
  open_example(tab, "Under the boom")
  open_example(tab, "Odd panels")
  expect lessons_on_screen(tab) == [:odd_panels]
  expect tab.is_visible("Even with no shade, panels of different voltages hold each other back.")
  tab.click("Undo")
  expect stored_text(tab) == json.encode(Example.boom.plan())
  expect lessons_on_screen(tab).is_empty()
}

test "with no step to take either way, Redo leaves a lesson and Undo takes it away" {
  tab = open_tab("/")
  open_example(tab, "One rope")
  expect lessons_on_screen(tab) == [:one_rope] and tab.is_disabled("Undo")
  tab.press("ctrl+shift+z")
  expect lessons_on_screen(tab) == [:one_rope]
  tab.press("ctrl+z")
  expect lessons_on_screen(tab).is_empty()
}

test "a lesson that's left alone stays for nine seconds, and has no button but Dismiss" {
  tab = open_tab("/")
  open_example(tab, "Under the boom")
  wait(5s)
  open_example(tab, "Odd panels")
  tab.click("Morning")
  wait(8s)
  expect lessons_on_screen(tab) == [:odd_panels] and tab.texts(css(".toast button")) == ["×"]
  wait(2s)
  expect lessons_on_screen(tab).is_empty()
}

// Each way that the boat can be swapped for another.
type Swap = example | undo_button | undo_key | redo_button | redo_key | other_tab

test "however the boat is swapped, no lesson is left for the last one, and other notices stay" {
  set_time_limit(120s)
  tab = open_tab("/")

  // This leaves a step to undo, a step to redo, and a lesson on screen.
  for example in [Example.boom, :awning] { open_example(tab, example.label) }
  tab.click("Undo")
  wait(10s)
  tab.type(fridge, "lots")
  open_example(tab, Example.boom.label)
  expect lessons_on_screen(tab) == [:boom]

  swap = Swap.all[each(0..Swap.all.size)]
  match swap {
    :example => open_example(tab, Example.bare.label)
    :undo_button => tab.click("Undo")
    :undo_key => tab.press("ctrl+z")
    :redo_button => tab.click("Redo")
    :redo_key => tab.press("ctrl+shift+z")
    :other_tab => store_plan(tab, Example.bare.plan())
  }

  expect stored_text(tab) != json.encode(Example.boom.plan())
  expect lessons_on_screen(tab) == if swap == :example { [:bare] } else { [] }
  expect tab.screen().contains("That entry wasn't used.")
}
