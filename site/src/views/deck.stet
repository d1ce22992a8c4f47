// The boat, with the panels and the shade on its roof.
import ../rules/panel { Panel }
import ../rules/planning { Plan }
import ../rules/roof { Square }
import ../rules/shading { Shade, Shadows }
import ../state/viewing
import ./boat { Boat }

pub view Deck(plan: Plan) {
  <div class="sea sea-{viewing.time.name}">
    <div class="scene">
      <Boat/>
      <svg class="roof" viewBox="0 0 {roof.length} {roof.width}" role="img" aria-label="Roof">
        for i, panel in plan.layout.panels key i { <Cells panel={panel}/> }
        <ShadeLayer shadows={plan.shadows_at(viewing.time)}/>
      </svg>
    </div>
  </div>
}

// A path of the squares, each drawn `inset` in from its edges.
fn outline(squares: [Square], inset: F64 = 0.0) -> Text {
  side = 1.0 - 2.0 * inset
  squares.map(at => "M{F64(at.x) + inset} {F64(at.y) + inset}h{side}v{side}h-{side}z").join("")
}

view Cells(panel: Panel) {
  area = panel.area()

  <rect
    class="frame"
    x={area.left}
    y={area.top}
    width={area.right - area.left}
    height={area.bottom - area.top}
    rx=".1"
  />
  <path class="cells" d={outline(area.squares(), inset: 0.125)}/>
}

view ShadeLayer(shadows: Shadows) {
  for shade in [Shade.light, :medium, :deep] {
    <path class="shade shade-{shade.name}" d={outline(shadows.squares_in(shade))}/>
  }
}
