import test_tabs { BrowserTab, css }
import ../helpers { box_of, numbers, open_plan, rounded, text_of }
import ../rules/panel { Model, usual_rating }
import ../rules/settings { Settings }
import ../samples { Sample, full_roof, sample_count }

with test_tabs

// A path has five numbers for each square: its corner, and three of its sides.
fn path_numbers(squares: [Square], inset: F64, side: F64) -> List<F64> {
  squares.flat_map(at => [F64(at.x) + inset, F64(at.y) + inset, side, side, -side])
}

fn expect_shade(tab: BrowserTab, within: Str, area: Area, shadows: Shadows) {
  for shade in [Shade.light, :medium, :deep] {
    squares = area.squares().filter(square => shadows.at(square) == shade)
    expect numbers(tab, "{within} .shade-{shade.name}", "d") == path_numbers(squares, 0.0, 1.0)
  }
}

// Each line's ends lie in two shaded squares that touch, or twice in one, and every such pair has a
// line in the lighter of its shades.
fn expect_stripes(tab: BrowserTab, within: Str, shadows: Shadows) {
  shaded = roof.whole.squares().filter(square => shadows.at(square) != :clear)
  for shade in [Shade.light, :medium, :deep] {
    var ends = List<F64>()
    for i, from in shaded {
      for to in shaded[i..] {
        lighter = Shade.all[min(Int(shadows.at(from)), Int(shadows.at(to)))]
        if from.around(1).has(to) and lighter == shade {
          ends.extend([from.x, from.y, to.x, to.y].map(n => F64(n)))
        }
      }
    }

    expect numbers(tab, "{within} .shade-{shade.name}", "d").map(it => it.floor()) == ends
  }
}

fn expect_chain(tab: BrowserTab, art: Str, report: PanelReport, index: Size) {
  (panel, mark, cells) = (report.panel, report.chains[index], report.panel.chain_cells(index))
  expect numbers(tab, "{art} > .cells.{mark.state.name}:nth-of-type({index + 1})", "d")
    == path_numbers(cells, 0.125, 0.75)

  chain = "{art} > .chain.{mark.state.name}:nth-of-type({index + 1})"
  expect numbers(tab, "{chain} .wire", "points") == cells.flat_map(at => [F64(at.x), F64(at.y)])
  if mark.darkest is some(cell) {
    expect tab.count(css("{chain} .darkest[cx='{cell.x}'][cy='{cell.y}']")) == 1
  } else {
    expect tab.count(css("{chain} .darkest")) == 0
  }

  // The diode lies between the starts of the chain's two rows.
  (x, y, across) = (F64(panel.x), F64(panel.y), F64(2 * index) + 0.5)
  expect numbers(tab, "{chain} .diode", "transform")
    == if panel.is_turned { [x + across, y, -90.0] } else { [x, y + across, 0.0] }
}

test "every panel, chain and shadow is drawn where it is, and in its own state" {
  set_time_limit(120s)
  sample = Sample(each(0..sample_count))
  (tab, shadows) = (sample.open(), sample.plan.shadows_at(sample.time))
  expect_stripes(tab, ".sea-{sample.time.name} .bare", shadows)
  expect tab.count(css(".panel")) == sample.plan.layout.panels.size

  for report in sample.reports() {
    Area { left, top, right, bottom } = report.panel.area()
    art = ".roof > .panel:nth-of-type({report.number + 1})"
    expect box_of(tab, "{art} .frame") == [left, top, right - left, bottom - top].map(n => F64(n))
    expect box_of(tab, "{art} .shade ~ .rim") == rounded([
      F64(left) + 0.12,
      F64(top) + 0.12,
      F64(right - left) - 0.24,
      F64(bottom - top) - 0.24,
    ])
    expect_shade(tab, art, report.panel.area(), shadows)
    expect tab.count(css("{art} .chain")) == report.panel.model.chain_count
    for index in 0..report.chains.size { expect_chain(tab, art, report, index) }

    is_crowded = List
      .filled_by(right - left, i => left + i)
      .any(x => sample.plan.layout.panel_at(Square { x, y: bottom }) is not none)
    y = if is_crowded { F64((top + bottom) / 2) } else { F64(bottom) + 0.3 }
    expect text_of(tab, ".tag[transform='translate({F64(left + right) / 2.0} {y})']")
      == "#{report.number} · {words.watts(report.output.power())}"
  }
}

test "the legend names each state, and shows the ring and the diode beside theirs" {
  tab = test_tabs.open_tab("/")
  expect text_of(tab, ".legend li")
    == "Full power | Limited by its darkest cell | Held back by others | Bypassed"
  expect text_of(tab, ".legend li:has(.held)") == "Held back by others"
  expect text_of(tab, ".legend li:has(.darkest)") == "Limited by its darkest cell"
  expect text_of(tab, ".legend li:has(.diode)") == "Bypassed"
}

// How much of a row or a column of squares a span covers.
fn overlap(from: F64, size: F64, square: Int) -> F64 {
  max(0.0, min(from + size, F64(square + 1)) - max(from, F64(square)))
}

test "on a full roof, no tag lies on another panel, or hides more than half of a cell" {
  set_time_limit(120s)
  model = Model.all[each(0..4)]
  plan = full_roof(model, usual_rating(model), Settings {})
  (tab, panels) = (open_plan(plan), plan.layout.panels)
  for owner in 0..panels.size {
    tag = ".roof > .tag:nth-of-type({2 + panels.size + owner})"
    (at, box) = (numbers(tab, tag, "transform"), box_of(tab, "{tag} rect"))
    expect text_of(tab, tag).starts_with("#{owner + 1} ")
    for i, panel in panels {
      hidden = panel.area().squares().map(cell => {
        overlap(at[0] + box[0], box[2], cell.x) * overlap(at[1] + box[1], box[3], cell.y)
      })

      expect hidden.all(share => share <= if i == owner { 0.5 } else { 0.0 })
    }
  }
}
