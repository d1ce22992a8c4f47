import test_tabs { BrowserTab, css, open_tab }
import ../helpers { best_case, enter, max_amps, max_volts, open_example, text_of }
import ../rules/controller
import ../rules/settings { Tenths }
import ../samples { Sample, sample_count }

with test_tabs

// The warning is both under the boat and in the diagram.
fn expect_warning(tab: BrowserTab, why: Str) {
  for place in [".bench", ".diagram"] {
    expect text_of(tab, "{place} .over-limit") == "Don't wire it this way: {why}."
  }
}

fn expect_no_warning(tab: BrowserTab) { expect not tab.screen().contains("Don't wire") }

test "a voltage that's just over the limit has a warning, and the same figures" {
  tab = open_tab("/")
  enter(tab, max_volts, "96.8")
  expect_no_warning(tab)
  enter(tab, max_volts, "96.7")
  expect_warning(tab, "96.8 V is over the controller's 96.7 V")
  expect text_of(tab, ".total") == "360 W for the battery and the fridge"
  expect text_of(tab, ".cost").ends_with("leaves 360 W of 720 W.")
  tab.click(css(".wiring-parallel"))
  expect_no_warning(tab)
}

test "the current may reach its limit, but not pass it" {
  tab = open_tab("/")
  enter(tab, max_amps, "42")
  tab.click(css(".wiring-parallel"))
  expect_no_warning(tab)
  expect text_of(tab, ".reason").ends_with("One controller would do too, in parallel. {best_case}")
  enter(tab, max_amps, "41.9")
  expect_warning(tab, "42 A is over the controller's 41.9 A")
}

test "with both over, the voltage comes first, and a bare roof has no warning" {
  tab = open_tab("/")
  enter(tab, max_volts, "20")
  enter(tab, max_amps, "30")
  tab.click(css(".wiring-parallel"))
  expect_warning(tab, "24.2 V is over the controller's 20 V, and 42 A is over its 30 A")
  open_example(tab, "A bare roof")
  expect_no_warning(tab)
}

test "an example that opens on a wiring that's over a limit has the warning" {
  tab = open_tab("/")
  enter(tab, max_volts, "75")
  open_example(tab, "Under the boom")
  expect_no_warning(tab)
  open_example(tab, "A thin awning")
  expect_warning(tab, "96.8 V is over the controller's 75 V")
}

// Each limit is typed at the tenth that just takes the peak, or at the one below, with no Enter.
test "any boat has the warning just when it's over a limit, with the peaks on its card" {
  set_time_limit(120s)
  sample = Sample(each(0..sample_count))
  (tab, wiring) = (sample.open(), sample.wiring)
  peak = controller.peak(wiring, sample.plan.layout.panels)
  (volts, amps) = (peak.millivolts.ceil_div(100), peak.milliamps.ceil_div(100))
  (peak_volts, low_volts) = (figure(volts, "V"), figure(volts - 1, "V"))
  (peak_amps, low_amps) = (figure(amps, "A"), figure(amps - 1, "A"))
  badge = ".wiring-{wiring.name} .badge.danger"

  tab.type(max_volts, peak_volts)
  tab.type(max_amps, peak_amps)
  expect_no_warning(tab)
  expect text_of(tab, badge) == ""

  tab.type(max_amps, low_amps)
  expect_warning(tab, "{peak_amps} is over the controller's {low_amps}")
  expect text_of(tab, badge) == "Over the limit: {peak_amps}"

  tab.type(max_volts, low_volts)
  expect_warning(
    tab,
    "{peak_volts} is over the controller's {low_volts}, and {peak_amps} is over its {low_amps}",
  )
  expect text_of(tab, badge) == "Over the limit: {peak_volts}, {peak_amps}"

  tab.type(max_amps, peak_amps)
  expect_warning(tab, "{peak_volts} is over the controller's {low_volts}")
  expect text_of(tab, badge) == "Over the limit: {peak_volts}"
}

fn figure(tenths: Int, unit: Str) -> Text {
  "{Tenths.units(tenths).text().without_trailing_zeros()} {unit}"
}
