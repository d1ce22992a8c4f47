import test_tabs { css, open_tab }
import ../helpers { box_of, drag, hold, panel_watts, point, text_of }

with test_tabs

test "one dab bypasses a chain, at the time that's showing and no other" {
  tab = open_tab("/")
  tab.click("Afternoon")
  drag(tab, [(16, 3)])
  expect panel_watts(tab) == [90, 45, 45, 45]
  tab.reload()
  expect panel_watts(tab) == [0, 180, 0, 180]
  tab.click("Afternoon")
  expect panel_watts(tab) == [90, 45, 45, 45]
}

test "a fast stroke leaves no gaps, and is one step to undo" {
  tab = open_tab("/")
  drag(tab, [(16, 0), (16, 9), (16, 17)])
  expect panel_watts(tab) == [72, 72, 72, 72]
  expect tab.count(css(".chain.limited")) == 8
  tab.click("Undo")
  expect panel_watts(tab) == [0, 180, 0, 180] and tab.is_disabled("Undo")
}

test "a rope swings about its first end, and is laid only where it's let go" {
  tab = open_tab("/")
  tab.click("Rope")
  hold(tab, [(22, 0), (22, 17)])
  expect text_of(tab, ".cost strong") == "16 of 144 cells | 60% of the power"
  point(tab, (40, 17))
  tab.pointer_up()
  expect text_of(tab, ".cost strong") == "8 of 144 cells | 50% of the power"
}

test "light shade holds a panel back where deep shade is bypassed" {
  tab = open_tab("/")
  tab.click("Clear noon")
  expect text_of(tab, ".cost") == "No cell is shaded at noon, and the roof gives 720 W in series."
  tab.click(css(".wiring-separate"))
  tab.click("Light")
  drag(tab, [(5, 3)])
  tab.click("Deep")
  drag(tab, [(15, 3)])
  expect panel_watts(tab) == [126, 90, 180, 180]
}

test "a wide eraser wipes three squares across" {
  tab = open_tab("/")
  tab.click("Erase")
  tab.click("Wide")
  drag(tab, [(9, 4)])
  expect tab.texts(css(".cost strong"))[0] == "5 of 144 cells"
}

test "a touch that's interrupted paints nothing, and a second finger is ignored" {
  tab = open_tab("/")
  tab.finger_down(css(".roof"), 16.5, 3.5)
  tab.cancel_touch()
  expect tab.texts(css(".cost strong"))[0] == "8 of 144 cells" and tab.is_disabled("Undo")

  tab.finger_down(css(".roof"), 16.5, 3.5)
  tab.finger_down(css(".roof"), 16.5, 12.5, finger: 2)
  tab.finger_move(css(".roof"), 20.5, 12.5, finger: 2)
  tab.finger_up(finger: 2)
  tab.finger_move(css(".roof"), 17.5, 3.5)
  tab.finger_up()
  expect tab.texts(css(".cost strong"))[0] == "10 of 144 cells"
}

test "pointing at a cell says how its chain is doing" {
  tab = open_tab("/")
  point(tab, (4, 5))
  expect text_of(tab, ".hint") == "No shade here. Chain 2 of #1: bypassed."
}

test "the shade and the lit diodes are drawn on the cells that they belong to" {
  tab = open_tab("/")
  tab.click("Morning")

  // The rope clips only the second chain of the third panel, which has rows 13 and 14.
  third = ".panel:has(.frame[x='4'][y='11'])"
  expect tab.attribute(css("{third} .shade-medium"), "d") == "M12 13h1v1h-1zM11 14h1v1h-1z"
  expect tab.attribute(css("{third} .bypassed .diode"), "transform")
    == "translate(4 13.5) rotate(0)"
  expect tab.attribute(css("{third} .cells.bypassed"), "d")?.starts_with("M4.125 13.125") == true
}

test "clearing one time of day leaves the others" {
  tab = open_tab("/")
  tab.click("Morning")
  tab.click("Clear morning")
  expect panel_watts(tab) == [90, 90, 90, 90] and tab.is_disabled("Clear morning")
  tab.click("Noon")
  expect panel_watts(tab) == [0, 180, 0, 180]
}

test "the hint follows the pointer, and goes back to the tool's once it's off the panels" {
  tab = open_tab("/")
  tab.click("Morning")
  point(tab, (12, 13))
  expect text_of(tab, ".hint") == "Medium shade here. Chain 2 of #3: bypassed."
  point(tab, (12, 12))
  expect text_of(tab, ".hint") == "No shade here. Chain 1 of #3: full power."
  point(tab, (1, 1))
  expect text_of(tab, ".hint") == "Drag to brush shade over the cells."
}

test "the cursor outlines what a press would paint, and only while it's on the roof" {
  tab = open_tab("/")
  tab.click("Wide")
  hold(tab, [(2, 8)])
  expect box_of(tab, ".cursor") == [1.0, 7.0, 3.0, 3.0]
  point(tab, (-1, 8))
  expect tab.count(css(".cursor")) == 0
  point(tab, (2, 8))
  tab.pointer_up()
  tab.hover("Panels")
  expect tab.count(css(".cursor")) == 0
  tab.click("Panels")
  point(tab, (2, 8))
  expect box_of(tab, ".cursor") == [2.0, 8.0, 1.0, 1.0]
}

test "the right button paints nothing, and the left takes over from a drag by keys" {
  tab = open_tab("/")
  tab.right_click(css(".roof"))
  expect tab.is_disabled("Undo")

  tab.focus(css(".roof"))
  point(tab, (16, 3))
  for key in ["space", "down"] { tab.press(key) }
  expect tab.texts(css(".cost strong"))[0] == "10 of 144 cells"
  drag(tab, [(20, 12)])
  expect tab.texts(css(".cost strong"))[0] == "9 of 144 cells"
}
