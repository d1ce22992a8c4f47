import test_tabs { css, open_tab }
import ../helpers { panel_watts, text_of }

with test_tabs

test "the three wirings are compared over the whole day" {
  tab = open_tab("/")

  // For 2.5 hours each, series gives 180 + 360 + 270 W, parallel 198 + 504 + 252 W, and separate
  // controllers 216 + 504 + 270 W.
  expect text_of(tab, ".energy") == "2,025 Wh | 2,385 Wh | 2,475 Wh"
  expect tab.texts(css(".covered")) == [92, 108, 112].map(n => "{n}% of the fridge's use")
  expect text_of(tab, ".covered.danger") == "92% of the fridge's use"
  expect text_of(tab, ".verdict h2") == "Separate controllers"
  expect text_of(tab, ".choice:has(.success) strong") == "Separate controllers"
  expect text_of(tab, ".reason")
    == "The fridge is covered, with 275 Wh to spare. One controller would do too, in parallel."
}

test "a bar is drawn against the 3,600 Wh of an unshaded day" {
  tab = open_tab("/")
  styles = ["possible", "gained", "need"].map(
    part => tab.attribute(css(".choice-series .{part}"), "style") else ""
  )
  expect styles[0].contains("100%") and styles[1].contains("56.2%") and styles[2].contains("61.1%")
}

test "choosing a wiring shows it on the boat" {
  tab = open_tab("/")
  tab.click(css(".choice-parallel"))
  expect panel_watts(tab) == [72, 180, 72, 180]
  tab.click("Afternoon")
  expect panel_watts(tab) == [90, 90, 36, 36]
  tab.click(css(".choice-separate"))
  expect panel_watts(tab) == [90, 90, 45, 45]
}
