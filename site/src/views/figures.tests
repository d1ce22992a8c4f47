import test_tabs { css, open_tab }
import ../helpers { enter, max_amps, max_volts, text_of }

test "the table has every figure, and says which limit is passed" with test_tabs {
  tab = open_tab("/")
  enter(tab, max_volts, "75")
  enter(tab, max_amps, "15")
  expect tab.texts(css(".figures tbody tr")) == [
    "Series 180 W 360 W 270 W 2,025 Wh 96.8 V, too high 10.5 A",
    "Parallel 198 W 504 W 252 W 2,385 Wh 24.2 V 42 A, too high",
    "Separate controllers 216 W 504 W 270 W 2,475 Wh 24.2 V 10.5 A",
  ]
}

test "the columns are named in the figures' order, and sort by their own figure" with test_tabs {
  tab = open_tab("/")
  expect text_of(tab, ".figures thead th")
    == "Wiring | Morning | Noon | Afternoon | Whole day | Peak voltage | Peak current"
  tab.click("Peak current")
  expect tab.texts(css(".figures tbody tr"))[2] == "Parallel 198 W 504 W 252 W 2,385 Wh 24.2 V 42 A"
}

test "the help says that the figures assume a diode" with test_tabs {
  tab = open_tab("/")
  tab.click(css("summary"))
  expect tab.has_text(css("details"), "The figures assume a blocking diode on each such panel")
}
