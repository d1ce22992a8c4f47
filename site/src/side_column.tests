// The column that has the verdict, the cards and the settings. In a wide window that's tall enough,
// it sticks in sight as the page scrolls.
import test_tabs { css, open_tab }
import ./helpers {
  choose_battery, enter, expect_to_add, fridge, max_amps, max_volts, open_plan, open_with_battery,
}
import ./rules/battery { Battery }
import ./samples { crowded_roof }

with test_tabs

const rem = 16
const window_width = 1400

// The shortest windows in which style.css has it stick. A battery makes the column taller.
const least_height = 44 * rem
const least_height_with_battery = 53 * rem

// How far it is from the top of the window while it's stuck.
const stuck_y = F64(rem)

test "the column sticks only where all of it shows" {
  set_time_limit(120s)
  tab = open_with_battery("12 V")
  for (battery, height) in [
    ("12 V", least_height),
    ("12 V", least_height_with_battery),
    ("Not set", least_height),
  ] {
    choose_battery(tab, battery)
    tab.resize(window_width, height)
    tab.hover(css(".diagram .total"))
    box = tab.bounding_box(css("aside"))
    is_stuck = box.y == stuck_y
    expect is_stuck == (box.height + stuck_y <= F64(height))
  }
}

test "the column sticks in its least height, and not in a pixel less" {
  set_time_limit(120s)
  (battery, least) = each(("Not set", least_height), ("12 V", least_height_with_battery))
  tab = open_with_battery(battery)
  for height in [least, least - 1] {
    tab.resize(window_width, height)
    tab.hover(css(".diagram .total"))
    expect (tab.bounding_box(css("aside")).y == stuck_y) == (height == least)
  }
}

test "the lines about more panels neither unstick the column nor put its fields out of reach" {
  set_time_limit(120s)
  (battery, height, last) =
    each(("Not set", least_height, "select"), ("12 V", least_height_with_battery, ".note"))
  tab = open_tab("/")
  choose_battery(tab, battery)
  enter(tab, max_volts, "200")
  enter(tab, max_amps, "200")
  tab.resize(window_width, height)
  tab.hover(css(".diagram .total"))
  tab.type(fridge, "2500")
  expect_to_add(tab, [1, 1, 1], like: 4)
  column = tab.bounding_box(css("aside"))
  expect column.y == stuck_y and column.y + column.height <= F64(height)
  tab.scroll_by(css("aside"), 0.0, 200.0)
  field = tab.bounding_box(css("aside {last}"))
  expect field.y + field.height <= F64(height)
}

test "the longest sentences leave all of the column within reach" {
  set_time_limit(120s)
  (battery, height) = each((none, least_height), (some(Battery.twelve), least_height_with_battery))
  tab = open_plan(crowded_roof(battery))
  tab.resize(window_width, height)
  tab.scroll_by(css(".cost"), 0.0, 400.0)
  expect tab.has_text(css(".reason"), "#12 and #13")
    and not tab.overflows_horizontally(css("aside"))
  expect tab.bounding_box(css(".verdict")).y == stuck_y
  tab.scroll_by(css("aside"), 0.0, 400.0)
  fields = tab.bounding_box(css("aside .fields"))
  expect fields.y + fields.height <= F64(height) + 1.0
}
