// The page on a narrow screen, where nothing may make it scroll sideways.
import test_tabs { BrowserTab, css, open_tab }
import ./helpers { expect_card_to_name, open_panels, open_plan, open_with_battery, standard }
import ./rules/wiring { Wiring }
import ./samples { crowded_roof }

with test_tabs

const phone_width = 340

fn shrink_to_a_phone(tab: BrowserTab) { tab.resize(phone_width, 700) }

test "the page fits a phone" {
  tab = open_tab("/")
  shrink_to_a_phone(tab)
  expect not tab.overflows_horizontally(css("html"))
  surface = tab.bounding_box(css(".roof"))
  expect surface.x > 0.0 and surface.width > 280.0 and surface.x + surface.width < F64(phone_width)
}

test "a battery's words fit a phone" {
  set_time_limit(120s)
  tab = open_with_battery("12 V")
  shrink_to_a_phone(tab)
  expect not tab.overflows_horizontally(css("html"))
}

test "the lines about more panels fit a phone" {
  set_time_limit(120s)
  tab = open_panels([standard])
  shrink_to_a_phone(tab)
  expect not tab.overflows_horizontally(css("html"))
  for wiring in Wiring.all {
    card = ".wiring-{wiring.name}"
    expect tab.is_visible(css("{card} .more-panels")) and not tab.overflows_horizontally(css(card))
  }
}

test "the longest sentences fit a phone" {
  set_time_limit(120s)
  tab = open_plan(crowded_roof(none))
  shrink_to_a_phone(tab)
  expect_card_to_name(tab, "#1, #2, #3, #4, #5, #6, #7, #8, #9, #10, #11, #12 and #13")
  expect tab.has_text(css(".reason"), "#12 and #13")
  expect not tab.overflows_horizontally(css("html, .verdict, .wiring"))
}
