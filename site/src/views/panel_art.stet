// One panel on the roof: its cells, the shade on them, and the current in each chain.
import ../rules/explain { ChainReport, PanelReport, State }
import ../rules/roof { Area, Square }
import ../rules/shading { Shade, Shadows }
import ./words

pub view PanelArt(report: PanelReport, shadows: Shadows) {
  area = report.panel.area()

  <g class="panel">
    <rect
      class="frame"
      x={area.left}
      y={area.top}
      width={area.right - area.left}
      height={area.bottom - area.top}
      rx=".1"
    />
    for i, chain in report.chains key i {
      <path
        class="cells {chain.state.name}"
        d={outline(report.panel.chain_cells(i), inset: 0.125)}
      />
    }
    <ShadeOver squares={area.squares()} shadows={shadows}/>
    <Rim area={area}/>
    for i, chain in report.chains key i {
      <Current cells={report.panel.chain_cells(i)} chain={chain}/>
    }
  </g>
}

// It lies over the shade and inside the panel's own edge, so two panels that touch each show
// theirs.
view Rim(area: Area) {
  inset = 0.12

  <rect
    class="rim"
    x={F64(area.left) + inset}
    y={F64(area.top) + inset}
    width={F64(area.right - area.left) - 2.0 * inset}
    height={F64(area.bottom - area.top) - 2.0 * inset}
    rx=".08"
  />
}

view ShadeOver(squares: [Square], shadows: Shadows) {
  for shade in [Shade.light, :medium, :deep] {
    <path
      class="shade shade-{shade.name}"
      d={outline(squares.filter(square => shadows.at(square) == shade))}
    />
  }
}

// The diode sits between the chain's two ends.
view Current(cells: [Square], chain: ChainReport) {
  (first, last) = (cells[0], cells[cells.size - 1])

  <g class="chain {chain.state.name}" transform="translate(.5 .5)">
    <polyline class="wire" points={cells.map(cell => "{cell.x},{cell.y}").join(" ")}/>
    if chain.darkest is some(cell) {
      <circle class="darkest" cx={cell.x} cy={cell.y} r=".33"/>
    }
    <Diode
      x={F64(first.x + last.x) / 2.0}
      y={F64(first.y + last.y) / 2.0}
      angle={if first.x == last.x { 0 } else { -90 }}
    />
  </g>
}

view Diode(x: F64, y: F64, angle: Int) {
  <path
    class="diode"
    d="M-.26 -.2h.52L0 .2zM-.26 .22h.52M0 -.5v1"
    transform="translate({x} {y}) rotate({angle})"
  />
}

// A tag hangs below its panel. If another panel is there, it lies between two of its own rows,
// which leaves half of each cell in sight.
pub view PanelTag(report: PanelReport, reports: [PanelReport]) {
  area = report.panel.area()
  below = Area { ..area, top: area.bottom, bottom: area.bottom + 1 }
  has_room = reports.all(other => other.panel.area().is_clear_of(below))
  y = if has_room { F64(area.bottom) + 0.3 } else { F64((area.top + area.bottom) / 2) }

  <g class="tag" transform="translate({F64(area.left + area.right) / 2.0} {y})">
    <rect x="-2" y="-.5" width="4" height="1" rx=".5"/>
    <text y=".24">"#{report.number} · {words.watts(report.output.power())}"</text>
  </g>
}

// The last state is rare, so it's listed only while a chain is in it.
pub view Legend(reports: [PanelReport]) {
  has_idle = reports.any(report => report.chains.any(chain => chain.state == :idle))

  <ul class="legend" aria-label="What the chains' colors mean">
    for state in State.all.filter(state => state != :idle or has_idle) {
      <li>
        <svg class={state.name} viewBox="-.9 -.5 1.8 1" aria-hidden="true">
          <path class="wire" d="M-.9 0h1.8"/>
          if state == :limited { <circle class="darkest" r=".33"/> }
          if state == :bypassed { <Diode x={0.0} y={0.0} angle={-90}/> }
        </svg>
        {state.label}
      </li>
    }
  </ul>
}

// A path of the squares, each drawn `inset` in from its edges.
fn outline(squares: [Square], inset: F64 = 0.0) -> Text {
  side = 1.0 - 2.0 * inset
  squares.map(at => "M{F64(at.x) + inset} {F64(at.y) + inset}h{side}v{side}h-{side}z").join("")
}
