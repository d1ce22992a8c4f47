import test_tabs { css, open_tab }
import ../helpers { drag, hold, panel_watts, point }

with test_tabs

test "shade can be painted, and a panel moved and removed, by keys alone" {
  tab = open_tab("/")
  tab.focus(css(".roof"))

  // The cursor starts at (14, 9), which is two squares short of the fourth panel.
  for key in ["down", "space", "down", "space"] { tab.press(key) }
  expect panel_watts(tab) == [72, 72, 72, 72]
  for key in ["p", "space", "right", "space"] { tab.press(key) }
  expect panel_watts(tab) == [0, 180, 0, 180]
  tab.press("delete")
  expect panel_watts(tab) == [72, 72, 72]
  tab.press("ctrl+z")
  expect panel_watts(tab) == [0, 180, 0, 180]
}

test "a shortcut calls off the drag that's under way, and leaves earlier ones" {
  tab = open_tab("/")
  drag(tab, [(4, 3)])
  for key in ["escape", "ctrl+z", "1", "e"] {
    tab.press("b")
    hold(tab, [(16, 3), (16, 5)])
    expect tab.texts(css(".cost strong"))[0] == "12 of 144 cells"
    tab.press(key)
    point(tab, (16, 6))
    tab.pointer_up()
    tab.press("2")
    expect tab.texts(css(".cost strong"))[0] == "9 of 144 cells"
  }
}

test "a drag by keys is called off when the focus leaves the roof" {
  tab = open_tab("/")
  tab.focus(css(".roof"))
  for key in ["space", "down", "down", "tab"] { tab.press(key) }
  expect panel_watts(tab) == [0, 180, 0, 180] and tab.is_disabled("Undo")
}

test "digits that are typed in a field don't change the time" {
  tab = open_tab("/")
  tab.type("Fridge uses Wh/day", "1300")
  expect tab.is_visible("Clear noon")
  tab.click("Keys")
  expect tab.is_visible("Turn the selected panel")
}
