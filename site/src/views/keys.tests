import test_tabs { css, open_tab }
import ../helpers { box_of, drag, fridge, hold, panel_watts, point, stored_text, text_of }

with test_tabs

test "shade can be painted, and a panel moved and removed, by keys alone" {
  tab = open_tab("/")
  tab.focus(css(".roof"))

  // The cursor starts at (14, 9), which is two squares short of the fourth panel.
  for key in ["down", "space", "down", "space"] { tab.press(key) }
  expect panel_watts(tab) == [72, 72, 72, 72]
  for key in ["p", "space", "right", "space"] { tab.press(key) }
  expect panel_watts(tab) == [0, 180, 0, 180]
  tab.press("delete")
  expect panel_watts(tab) == [72, 72, 72]
  tab.press("ctrl+z")
  expect panel_watts(tab) == [0, 180, 0, 180]
}

test "a shortcut calls off the drag that's under way, and leaves earlier ones" {
  tab = open_tab("/")
  drag(tab, [(4, 3)])
  for key in ["escape", "ctrl+z", "1", "e"] {
    tab.press("b")
    hold(tab, [(16, 3), (16, 5)])
    expect tab.texts(css(".cost strong"))[0] == "12 of 144 cells"
    tab.press(key)
    point(tab, (16, 6))
    tab.pointer_up()
    tab.press("2")
    expect tab.texts(css(".cost strong"))[0] == "9 of 144 cells"
  }
}

test "Escape puts back a panel that's being carried" {
  tab = open_tab("/")
  tab.click("Panels")
  hold(tab, [(6, 4), (16, 8)])
  expect panel_watts(tab) == [180, 180, 0, 180]
  tab.press("escape")
  tab.pointer_up()
  expect box_of(tab, ".selection") == [4.0, 3.0, 9.0, 4.0]
  expect panel_watts(tab) == [0, 180, 0, 180] and tab.is_disabled("Undo")
}

test "a drag by keys is called off when the focus leaves the roof" {
  tab = open_tab("/")
  tab.focus(css(".roof"))
  for key in ["space", "down", "down", "tab"] { tab.press(key) }
  expect panel_watts(tab) == [0, 180, 0, 180] and tab.is_disabled("Undo")
  expect tab.count(css(".cursor")) == 0
}

test "digits that are typed in a field don't change the time" {
  tab = open_tab("/")
  tab.type(fridge, "1300")
  expect tab.is_visible("Clear noon")
  tab.click("Keys")
  expect tab.is_visible("Turn the selected panel")
}

test "each tool and time has its own key" {
  tab = open_tab("/")
  tab.focus(css(".roof"))
  for (key, tool) in [("r", "Rope"), ("e", "Erase"), ("p", "Panels"), ("b", "Brush")] {
    tab.press(key)
    expect text_of(tab, "[aria-label=Tool] [aria-pressed=true]") == tool
  }

  for (key, time) in [("1", "Morning"), ("3", "Afternoon"), ("2", "Noon")] {
    tab.press(key)
    expect text_of(tab, "[role=tab][aria-selected=true]") == time
  }

  for by_key in [true, false] {
    tab.press("?")
    expect tab.count(css("dialog[open]")) == 1
    if by_key { tab.press("escape") } else { tab.click("Close") }
    expect tab.count(css("dialog[open]")) == 0
  }
}

test "the keys that turn and remove a panel do nothing unless one is selected" {
  tab = open_tab("/")
  tab.click("Panels")
  drag(tab, [(15, 4)])
  for key in ["t", "ctrl+z", "ctrl+shift+z"] { tab.press(key) }
  expect box_of(tab, ".selection") == [16.0, 1.0, 4.0, 9.0]

  before = stored_text(tab)
  for key in ["b", "t", "delete"] { tab.press(key) }
  expect stored_text(tab) == before and tab.count(css(".selection")) == 0
  expect not tab.screen().contains("no room")
}

test "the arrows move the cursor a square at a time, and stop at the roof's edges" {
  tab = open_tab("/")
  tab.focus(css(".roof"))
  for (key, x, y) in [
    ("left", 13.0, 9.0), ("up", 13.0, 8.0), ("right", 14.0, 8.0), ("down", 14.0, 9.0),
  ] {
    tab.press(key)
    expect box_of(tab, ".cursor") == [x, y, 1.0, 1.0]
  }

  point(tab, (0, 0))
  for key in ["left", "up"] { tab.press(key) }
  expect box_of(tab, ".cursor") == [0.0, 0.0, 1.0, 1.0]
  point(tab, (27, 17))
  for key in ["right", "down"] { tab.press(key) }
  expect box_of(tab, ".cursor") == [27.0, 17.0, 1.0, 1.0]
}

test "holding Enter down begins just one drag" {
  tab = open_tab("/")
  tab.focus(css(".roof"))
  tab.key_down("enter")
  tab.key_repeat("enter")
  tab.key_up("enter")
  expect tab.is_disabled("Undo")
  tab.press("enter")
  expect tab.is_enabled("Undo")
}
