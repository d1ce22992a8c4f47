import test_tabs { BrowserTab, css }
import ../helpers { box_of, numbers, text_of }
import ../rules/roof { Area }
import ../samples { Sample, sample_count }

with test_tabs

// A path has five numbers for each square: its corner, and three of its sides.
fn path_numbers(squares: [Square], inset: F64, side: F64) -> List<F64> {
  squares.flat_map(at => [F64(at.x) + inset, F64(at.y) + inset, side, side, -side])
}

fn expect_shade(tab: BrowserTab, within: Str, area: Area, shadows: Shadows) {
  for shade in [Shade.light, :medium, :deep] {
    squares = area.squares().filter(square => shadows.at(square) == shade)
    expect numbers(tab, "{within} .shade-{shade.name}", "d") == path_numbers(squares, 0.0, 1.0)
  }
}

fn expect_chain(tab: BrowserTab, art: Str, report: PanelReport, index: Size) {
  (panel, mark, cells) = (report.panel, report.chains[index], report.panel.chain_cells(index))
  expect numbers(tab, "{art} > .cells.{mark.state.name}:nth-of-type({index + 1})", "d")
    == path_numbers(cells, 0.125, 0.75)

  chain = "{art} > .chain.{mark.state.name}:nth-of-type({index + 1})"
  expect numbers(tab, "{chain} .wire", "points") == cells.flat_map(at => [F64(at.x), F64(at.y)])
  if mark.darkest is some(cell) {
    expect tab.count(css("{chain} .darkest[cx='{cell.x}'][cy='{cell.y}']")) == 1
  } else {
    expect tab.count(css("{chain} .darkest")) == 0
  }

  // The diode lies between the starts of the chain's two rows.
  (x, y, across) = (F64(panel.x), F64(panel.y), F64(2 * index) + 0.5)
  expect numbers(tab, "{chain} .diode", "transform")
    == if panel.is_turned { [x + across, y, -90.0] } else { [x, y + across, 0.0] }
}

test "every panel, chain and shadow is drawn where it is, and in its own state" {
  set_time_limit(120s)
  sample = Sample(each(0..sample_count))
  (tab, shadows) = (sample.open(), sample.plan.shadows_at(sample.time))
  expect_shade(tab, ".sea-{sample.time.name} .bare", roof.whole, shadows)
  expect tab.count(css(".panel")) == sample.plan.layout.panels.size

  for report in sample.reports() {
    Area { left, top, right, bottom } = report.panel.area()
    art = ".roof > .panel:nth-of-type({report.number + 1})"
    expect box_of(tab, "{art} .frame") == [left, top, right - left, bottom - top].map(n => F64(n))
    expect_shade(tab, art, report.panel.area(), shadows)
    expect tab.count(css("{art} .chain")) == report.panel.model.chain_count
    for index in 0..report.chains.size { expect_chain(tab, art, report, index) }

    expect text_of(tab, ".tag[transform='translate({F64(left + right) / 2.0} {bottom})']")
      == "#{report.number} · {words.watts(report.output.power())}"
  }
}

test "the legend names each state, and shows the ring and the diode beside theirs" {
  tab = test_tabs.open_tab("/")
  expect text_of(tab, ".legend li")
    == "Full power | Limited by its darkest cell | Held back by others | Bypassed"
  expect text_of(tab, ".legend li:has(.held)") == "Held back by others"
  expect text_of(tab, ".legend li:has(.darkest)") == "Limited by its darkest cell"
  expect text_of(tab, ".legend li:has(.diode)") == "Bypassed"
}
