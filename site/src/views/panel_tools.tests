import test_tabs { BrowserTab, css, open_tab }
import ../helpers {
  add_panel, box_of, compact, drag, large, open_plan, panel_watts, standard, text_of,
}
import ../rules/planning { Plan }

with test_tabs

fn has_panel_at(tab: BrowserTab, x: Int, y: Int, width: Int = 9) -> Bool {
  tab.count(css(".frame[x='{x}'][y='{y}'][width='{width}']")) == 1
}

test "a panel that's dragged out of the shadow works again" {
  tab = open_tab("/")
  tab.click("Panels")
  drag(tab, [(6, 4), (16, 8)])
  expect has_panel_at(tab, 14, 7)
  expect panel_watts(tab) == [180, 180, 0, 180]
  tab.click("Remove")
  expect panel_watts(tab) == [180, 0, 180] and tab.is_disabled("Remove")
}

test "a panel stops at its neighbor, and at the roof's edge" {
  tab = open_tab("/")
  tab.click("Panels")
  drag(tab, [(6, 4), (9, 4)])
  expect has_panel_at(tab, 5, 3)
  drag(tab, [(6, 4), (-4, -3)])
  expect has_panel_at(tab, 0, 0)
}

test "a panel turns about its middle, and Undo turns it back" {
  tab = open_tab("/")
  tab.click("Panels")
  drag(tab, [(15, 4)])
  expect tab.is_disabled("Undo")
  tab.click("Turn")
  expect has_panel_at(tab, 16, 1, width: 4)
  tab.click("Turn")
  expect has_panel_at(tab, 14, 3)
  tab.click("Undo")
  expect has_panel_at(tab, 16, 1, width: 4)
}

test "a press on the bare roof selects nothing" {
  tab = open_tab("/")
  tab.click("Panels")
  drag(tab, [(15, 4)])
  expect tab.is_enabled("Remove")
  drag(tab, [(1, 1), (6, 4)])
  expect tab.is_disabled("Remove") and tab.is_disabled("Undo")
}

test "a fifth panel is too much for one controller, and at last the roof is full" {
  tab = open_tab("/")
  add_panel(tab, standard)
  expect text_of(tab, ".wiring .badge") == "Over the limit: 121 V | Over the limit: 52.5 A | Best"
  add_panel(tab, large)
  expect tab.count(css(".frame")) == 5
  expect tab.is_visible("There's no room for that panel. Move or remove another.")
}

test "a new panel is selected, until Undo takes it away" {
  tab = open_tab("/")
  add_panel(tab, compact)
  buttons = ["Edit label", "Turn", "Remove"]
  expect box_of(tab, ".selection") == [0.0, 7.0, 8.0, 4.0]
  expect buttons.all(button => tab.is_enabled(button)) and not tab.screen().contains("no room")
  tab.click("Undo")
  expect buttons.all(button => tab.is_disabled(button)) and tab.count(css(".selection")) == 0
}

test "a press on a panel's tag doesn't select its neighbor" {
  tab = open_plan(Plan {})
  for _ in 0..2 { add_panel(tab, standard) }
  tab.click(css(".tag", text: "#1 · 180 W"))
  expect box_of(tab, ".selection") == [0.0, 0.0, 9.0, 4.0]
}
