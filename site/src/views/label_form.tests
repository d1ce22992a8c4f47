import test_tabs { BrowserTab, css, open_tab }
import ../helpers { drag, panel_watts, text_of }

with test_tabs

fn open_second_panel() -> BrowserTab {
  tab = open_tab("/")
  tab.click("Panels")
  drag(tab, [(15, 4)])
  tab.click("Edit label")
  tab
}

test "a panel's own label sets its power, and counts against the limits" {
  tab = open_second_panel()
  tab.type("Working voltage, Vmp V", "24")
  expect tab.is_disabled("Save") and tab.has_text(css("dialog"), "Voc can't be below Vmp")
  tab.type("Open circuit, Voc V", "25.01")
  expect tab.is_visible("That makes 240 W in full sun.")
  tab.click("Save")
  expect panel_watts(tab) == [0, 240, 0, 180]

  // 22 + 25.01 + 22 + 22 V, with a tenth more for the cold, is 100.111 V.
  expect text_of(tab, ".choice-series .badge") == "Over the limit: 100.2 V"
}

test "a half-filled label can't be saved, and is forgotten" {
  tab = open_second_panel()
  tab.type("Working current, Imp A", "")
  expect tab.is_disabled("Save") and tab.has_text(css("dialog"), "Enter all four")
  tab.press("escape")
  tab.click("Edit label")
  expect tab.value("Working current, Imp A") == "10.00"
}

test "the form closes for good if another tab moves its panel" {
  (tab, other) = (open_second_panel(), open_tab("/"))
  other.click("Panels")
  drag(other, [(15, 4), (17, 4)])
  drag(tab, [(5, 4)])
  expect tab.count(css("dialog form")) == 0
}
