import test_tabs { BrowserTab, css, open_tab }
import ../helpers {
  box_of, drag, imp, isc, large, open_panels, panel_watts, relabel, text_of, vmp, voc,
}

with test_tabs

fn open_second_panel() -> BrowserTab {
  tab = open_tab("/")
  tab.click("Panels")
  drag(tab, [(15, 4)])
  tab.click("Edit label")
  tab
}

test "a panel's own label sets its power, and counts against the limits" {
  tab = open_second_panel()
  tab.type(vmp, "24")
  expect tab.is_disabled("Save") and tab.has_text(css("dialog"), "Voc can't be below Vmp")
  tab.type(voc, "25.01")
  expect tab.is_visible("That makes 240 W in full sun.")
  tab.click("Save")
  expect panel_watts(tab) == [0, 240, 0, 180]

  // 22 + 25.01 + 22 + 22 V, with a tenth more for the cold, is 100.111 V.
  expect text_of(tab, ".wiring-series .badge") == "Over the limit: 100.2 V"
}

test "a half-filled label can't be saved, and is forgotten" {
  tab = open_second_panel()
  tab.type(imp, "")
  expect tab.is_disabled("Save") and tab.has_text(css("dialog"), "Enter all four")
  tab.press("escape")
  tab.click("Edit label")
  expect tab.value(imp) == "10.00"
}

test "the form closes for good if another tab moves its panel" {
  (tab, other) = (open_second_panel(), open_tab("/"))
  other.click("Panels")
  drag(other, [(15, 4), (17, 4)])
  drag(tab, [(5, 4)])
  expect tab.count(css("dialog form")) == 0
}

test "each of the four figures goes to its own place, and comes back from it" {
  tab = open_second_panel()
  figures = [(vmp, "20.00"), (imp, "11.00"), (voc, "30.00"), (isc, "12.00")]
  for (field, figure) in figures[..3] { tab.type(field, figure) }
  expect tab.is_disabled("Save")
  expect text_of(tab, "dialog .danger") == "Voc can't be below Vmp, and Isc can't be below Imp."
  tab.type(figures[3].0, figures[3].1)
  expect text_of(tab, "dialog [role=status]:not(.danger)") == "That makes 220 W in full sun."
  tab.click("Save")
  expect tab.texts(css(".figures tbody tr"))[2].ends_with(" 33 V 12 A")
  tab.click("Edit label")
  for (field, figure) in figures { expect tab.value(field) == figure }
}

test "a label may have equal figures, and Cancel saves nothing" {
  tab = open_second_panel()
  tab.type(voc, "18")
  tab.type(isc, "10")
  expect tab.is_enabled("Save")

  // The page's shortcuts don't reach the panel behind the form.
  for key in ["t", "delete"] { tab.press_in("Cancel", key) }
  tab.click("Cancel")
  expect tab.count(css("dialog form")) == 0 and tab.is_disabled("Undo")
}

test "the form asks for all four figures, whichever one is missing" {
  tab = open_second_panel()
  for field in [vmp, imp, voc, isc] {
    figure = tab.value(field)
    tab.type(field, "")
    expect tab.is_disabled("Save") and tab.has_text(css("dialog"), "Enter all four")
    tab.type(field, figure)
  }
}

test "a figure that's in range but too exact is told what's wrong with it" {
  tab = open_second_panel()
  for field in [vmp, imp, voc, isc] {
    figure = tab.value(field)
    tab.type(field, "{figure}5")
    expect tab.is_disabled("Save") and tab.has_text(css("dialog"), "at most two decimals")
    tab.type(field, figure)
  }
}

// The roof has just one panel, whose label says 32 V and 8 A, with a Voc of 40 V and an Isc of 8.5
// A.
fn expect_the_new_label(tab: BrowserTab) {
  expect text_of(tab, ".tag") == "#1 · 256 W"
  expect text_of(tab, ".energy") == "1,280 Wh | 1,280 Wh | 1,280 Wh"
  expect tab.texts(css(".figures tbody tr")).count(row => row.ends_with(" 44 V 8.5 A")) == 3
}

test "a panel keeps its label when it's moved and turned, and after a reload" {
  set_time_limit(120s)
  tab = open_panels([large])
  relabel(tab, [(vmp, "32"), (imp, "8"), (voc, "40"), (isc, "8.5")])
  expect_the_new_label(tab)
  drag(tab, [(1, 1), (11, 7)])
  expect box_of(tab, ".frame") == [10.0, 6.0, 10.0, 6.0]
  expect_the_new_label(tab)
  tab.click("Turn")
  expect box_of(tab, ".frame") == [12.0, 4.0, 6.0, 10.0]
  expect_the_new_label(tab)
  tab.reload()
  expect_the_new_label(tab)

  tab.click("Panels")
  drag(tab, [(13, 7)])
  tab.click("Edit label")
  expect [vmp, imp, voc, isc].map(field => tab.value(field)) == ["32.00", "8.00", "40.00", "8.50"]
}
