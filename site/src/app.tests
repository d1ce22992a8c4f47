import test_tabs { css, open_tab }
import ./helpers { panel_watts, text_of }

with test_tabs

test "at noon, one rope knocks out two whole panels" {
  tab = open_tab("/")
  expect panel_watts(tab) == [0, 180, 0, 180]
  expect (tab.count(css(".chain.bypassed")), tab.count(css(".chain.full"))) == (4, 4)
  expect tab.count(css(`.chain .darkest[cx="10"][cy="3"]`)) == 1
  expect text_of(tab, ".cost")
    == "Shade on 8 of 144 cells costs 50% of the power in series, which leaves 360 W of 720 W."
}

test "each time of day shows its own shade" {
  tab = open_tab("/")
  expect tab.count(css(".frame")) == 4
  expect tab.attribute(css(".bare .shade-medium"), "d")?.starts_with("M11 0h1") == true
  tab.click("Morning")
  expect tab.attribute(css(".bare .shade-medium"), "d")?.starts_with("M25 0h1") == true
  expect panel_watts(tab) == [90, 0, 45, 45]
  tab.click("Afternoon")
  expect panel_watts(tab) == [90, 90, 45, 45]
  expect text_of(tab, ".cost")
    == "Shade on 18 of 144 cells costs 25% of the power in series, which leaves 270 W of 360 W."
}

test "the page fits a phone" {
  tab = open_tab("/")
  tab.resize(340, 700)
  expect not tab.overflows_horizontally(css("html"))
  surface = tab.bounding_box(css(".roof"))
  expect surface.x > 0.0 and surface.width > 280.0 and surface.x + surface.width < 340.0
}

test "random use breaks nothing" {
  set_time_limit(120s)
  open_tab("/").run_random_steps(60)
}
