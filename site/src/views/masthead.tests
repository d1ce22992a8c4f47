import json
import test_tabs { BrowserTab, css, open_tab, wait }
import ../helpers {
  add_panel, compact, drag, enter, fridge, max_volts, open_example, open_plan, panel_watts,
  store_plan, stored_text, sun_hours, text_of,
}
import ../rules/advice
import ../rules/panel { Panel, usual_rating }
import ../rules/roof { Square }
import ../rules/settings { Limit, Settings }
import ../rules/shading { Time }
import ../rules/wiring { Wiring }

with test_tabs

test "turning the second panel lines its chains up with the rope" {
  tab = open_tab("/")
  open_example(tab, "Along or across")
  expect panel_watts(tab) == [200, 30]
  tab.click("Panels")
  drag(tab, [(19, 5)])
  tab.click("Turn")
  expect panel_watts(tab) == [200, 200]
}

test "series suits the boom, and parallel suits the awning" {
  tab = open_tab("/")
  open_example(tab, "Under the boom")
  expect panel_watts(tab) == [18, 18, 180, 180]
  tab.click(css(".wiring-series"))
  expect panel_watts(tab) == [90, 90, 180, 180]
  open_example(tab, "A thin awning")
  expect panel_watts(tab) == [126, 126, 126, 126]
  expect text_of(tab, ".verdict h2") == "Parallel"
  expect tab.has_text(css(".reason"), "More controllers would add nothing.")
}

test "an example keeps the skipper's limits, and can be undone" {
  tab = open_tab("/")
  enter(tab, max_volts, "75")
  open_example(tab, "Odd panels")
  expect panel_watts(tab) == [160, 160, 160]
  expect text_of(tab, ".wiring .badge") == "Over the limit: 86.4 V | Best"
  expect text_of(tab, ".verdict h2") == "Separate controllers"
  tab.click("Undo")
  expect tab.count(css(".frame")) == 4
}

test "an example keeps the skipper's fridge and hours of sun" {
  tab = open_tab("/")
  enter(tab, fridge, "1500")
  enter(tab, sun_hours, "4")
  open_example(tab, "Odd panels")
  expect (tab.value(fridge), tab.value(sun_hours)) == ("1500", "4")
  expect text_of(tab, ".energy") == "2,560 Wh | 1,920 Wh | 2,560 Wh"
  expect text_of(tab, ".verdict h2") == "Series"
  expect tab.has_text(css(".reason"), "with 1,060 Wh to spare")
}

test "each example opens at noon, with its own boat, wiring and lesson" {
  tab = open_tab("/")
  for example in Example.all.reversed() {
    tab.click("Morning")
    open_example(tab, example.label)
    expect stored_text(tab) == json.encode(example.plan())
    expect tab.is_visible("Clear noon") and tab.is_visible(example.lesson)
    expect text_of(tab, ".wiring[aria-pressed=true] strong") == example.wiring.label
    wait(10s)
  }
}

test "a look at an example doesn't cost the skipper his own boat" {
  tab = open_tab("/")
  add_panel(tab, compact)
  open_example(tab, "Odd panels")
  tab.reload()
  expect tab.count(css(".frame")) == 5
}

// The first example, after each of the smallest changes that a skipper could make to its roof.
fn own_boats() -> List<Plan> {
  var boats = List<Plan>()
  for time in Time.all {
    var boat = examples.one_rope()
    boat.paint(time, [Square { x: 0, y: 0 }], :light)
    boats.push(boat)
  }

  first = examples.one_rope().layout.panels[0]
  for changed in [
    first.moved_by(0, 1),
    first.turned(),
    Panel { ..first, rating: usual_rating(:wide) },
  ] {
    var boat = examples.one_rope()
    expect boat.layout.exchange(first, changed) is not none
    boats.push(boat)
  }

  var fewer = examples.one_rope()
  fewer.layout.remove(first)
  boats + [fewer]
}

test "no change to the roof is saved over unasked, even one that another tab has just made" {
  set_time_limit(120s)
  tab = open_tab("/")
  for i, boat in own_boats() {
    store_plan(tab, examples.one_rope())
    store_plan(tab, boat, is_heard: i % 2 == 0)
    open_example(tab, Example.all[i % Example.all.size].label)
    tab.press("escape")
    expect stored_text(tab) == json.encode(boat)
  }
}

test "his own boat is replaced if he agrees, and Undo brings it back" {
  tab = open_tab("/")
  add_panel(tab, compact)
  open_example(tab, "Odd panels")
  tab.click("Cancel")
  expect tab.count(css(".frame")) == 5 and not tab.is_visible(Example.odd_panels.lesson)
  open_example(tab, "Odd panels")
  tab.click("Replace")
  expect tab.count(css(".frame")) == 3 and tab.is_visible(Example.odd_panels.lesson)
  tab.click("Undo")
  expect tab.count(css(".frame")) == 5
}

fn mentions(tab: BrowserTab, selector: Str, wiring: Wiring) -> Int {
  text_of(tab, selector).lower_ascii().split_text(wiring.name).list().size - 1
}

// The limits rule out series, parallel, and then all three. The fridge is small, so that any wiring
// would cover it.
test "a wiring that's over a limit is named only where it's marked as over" {
  set_time_limit(120s)
  (volts, amps) = each((Limit(60), Limit(50)), (Limit(100), Limit(15)), (Limit(20), Limit(5)))
  settings = Settings { fridge_watt_hours: 100, max_volts: volts, max_amps: amps }
  tab = open_plan(Plan { settings })
  for example in Example.all {
    open_example(tab, example.label)
    plan = Plan { ..example.plan(), settings }
    for over in Wiring.all.filter(wiring => not advice.is_allowed(plan, wiring)) {
      // The wiring that's on show is named in its own figures, so another is shown.
      tab.click(css(if over == :series { ".wiring-parallel" } else { ".wiring-series" }))
      expect tab.is_visible(example.lesson)
      expect mentions(tab, "body", over)
        == mentions(tab, ".wiring.unsafe, .figures tr:has(.danger)", over)
    }

    wait(10s)
  }
}
