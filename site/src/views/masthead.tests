import json
import test_tabs { BrowserTab, css, open_tab, wait }
import ../helpers { add_panel, drag, enter, panel_watts, text_of }

with test_tabs

fn open_example(tab: BrowserTab, name: Str) {
  tab.click("Examples")
  tab.click(name)
}

test "turning the second panel lines its chains up with the rope" {
  tab = open_tab("/")
  open_example(tab, "Along or across")
  expect panel_watts(tab) == [200, 30]
  tab.click("Panels")
  drag(tab, [(19, 5)])
  tab.click("Turn")
  expect panel_watts(tab) == [200, 200]
}

test "series suits the boom, and parallel suits the awning" {
  tab = open_tab("/")
  open_example(tab, "Under the boom")
  expect panel_watts(tab) == [18, 18, 180, 180]
  tab.click(css(".choice-series"))
  expect panel_watts(tab) == [90, 90, 180, 180]
  open_example(tab, "A thin awning")
  expect panel_watts(tab) == [126, 126, 126, 126]
  expect text_of(tab, ".verdict h2") == "Parallel"
  expect tab.has_text(css(".reason"), "More controllers would add nothing.")
}

test "an example keeps the skipper's limits, and can be undone" {
  tab = open_tab("/")
  enter(tab, "Controller max voltage V", "75")
  open_example(tab, "Odd panels")
  expect panel_watts(tab) == [160, 160, 160]
  expect text_of(tab, ".choice .badge") == "Over the limit: 86.4 V | Best"
  expect text_of(tab, ".verdict h2") == "Separate controllers"
  tab.click("Undo")
  expect tab.count(css(".frame")) == 4
}

test "each example opens at noon, with its own boat, wiring and lesson" {
  tab = open_tab("/")
  for example in Example.all.reversed() {
    tab.click("Morning")
    open_example(tab, example.label)
    expect tab.stored(:local, "plan") == json.encode(example.plan())
    expect tab.is_visible("Clear noon") and tab.is_visible(example.lesson)
    expect text_of(tab, ".choice[aria-pressed=true] strong") == example.wiring.label
    wait(10s)
  }
}

test "a look at an example doesn't cost the skipper his own boat" {
  tab = open_tab("/")
  add_panel(tab, "160 W, 32 cells in 2 chains")
  open_example(tab, "Odd panels")
  tab.reload()
  expect tab.count(css(".frame")) == 5
}
