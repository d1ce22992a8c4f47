import test_tabs { css, open_tab }

with test_tabs

test "each time of day shows its own shade" {
  tab = open_tab("/")
  expect tab.count(css(".frame")) == 4
  expect tab.attribute(css(".shade-medium"), "d")?.starts_with("M11 0h1") == true
  tab.click("Morning")
  expect tab.attribute(css(".shade-medium"), "d")?.starts_with("M25 0h1") == true
}
