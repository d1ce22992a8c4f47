import test_tabs { BrowserTab, css }
import ../helpers { numbers, rounded }
import ../samples { Sample, sample_count }

fn bar_of(tab: BrowserTab, selector: Str) -> List<F64> {
  ["y", "width", "height"].flat_map(name => numbers(tab, selector, name))
}

// The bars stand on y = 62, and 52 is the height of the strongest panel's current in full sun.
fn expect_gauge(tab: BrowserTab, report: PanelReport, strongest: Int) {
  (gauge, output) = (".circuit li:nth-child({report.number}) .gauge", report.output)
  (sunlit, flowing) = (
    52.0 * F64(report.sunlit_milliamps) / F64(strongest),
    52.0 * F64(output.milliamps) / F64(strongest),
  )
  wide = if output.chains.size == 2 { 66.0 } else { 124.0 / 3.0 }
  limits = output.chains.map(chain => words.amps(chain.limit))
  expect tab.texts(css("{gauge} text")) == limits
  expect tab.name_of(css(gauge)) == "Its chains can carry {limits.join(", ")}"
  expect numbers(tab, "{gauge} .level", "d") == rounded([0.0, 62.0 - flowing, 156.0])

  for i, chain in output.chains {
    bars = "{gauge} g:nth-of-type({i + 1})"
    limit = 52.0 * F64(chain.limit) / F64(strongest)
    gold = wide * F64(output.voltage_from(chain)) / F64(chain.voltage)
    expect numbers(tab, bars, "transform") == rounded([8.0 + F64(i) * (wide + 8.0), 0.0])
    expect bar_of(tab, "{bars} .sunlit") == rounded([62.0 - sunlit, wide, sunlit])
    expect bar_of(tab, "{bars} .limit") == rounded([62.0 - limit, wide, limit])
    expect bar_of(tab, "{bars} .taken") == rounded([62.0 - flowing, gold, flowing])
    if chain.limit < output.milliamps {
      expect numbers(tab, "{bars} .diode", "d")[..5]
        == rounded([0.0, 62.0 - flowing, wide, wide / 2.0, 62.0 - flowing])
    } else {
      expect tab.count(css("{bars} .diode")) == 0
    }
  }
}

test "each chain's bars are to the same scale, with a diode if it's skipped" with test_tabs {
  set_time_limit(120s)
  sample = Sample(each(0..sample_count))
  (tab, reports) = (sample.open(), sample.reports())
  strongest = reports.map(report => report.sunlit_milliamps).max() else panic("it has panels")
  for report in reports { expect_gauge(tab, report, strongest) }
}
