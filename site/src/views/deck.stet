// The boat, with a roof to paint on.
import ../rules/explain { PanelReport }
import ../rules/gestures
import ../rules/roof { Area, Square }
import ../rules/shading { Shadows }
import ../state/editing
import ../state/viewing
import ./boat { Boat }
import ./keys
import ./panel_art { PanelArt, PanelTag }
import ./stripes { Stripes }

pub view Deck(reports: [PanelReport], shadows: Shadows) {
  <div class="sea sea-{viewing.time.name}">
    <div class="scene">
      <Boat/>
      <Surface>
        <Stripes shadows={shadows}/>
        for report in reports { <PanelArt report={report} shadows={shadows}/> }
        if editing.selected_index is some(index) and reports.get(index) is some(chosen) {
          <Outline class="selection" area={chosen.panel.area()}/>
        }
        for report in reports { <PanelTag report={report} reports={reports}/> }
        if editing.cursor is some(square) and roof.whole.has(square) {
          <Outline
            class="cursor"
            area={gestures.footprint(square, editing.is_wide and editing.tool != :panels)}
          />
        }
      </Surface>
    </div>
    <p id="roof-keys" class="roof-keys">"Arrows move. Space begins and ends a drag."</p>
    <p class="hint" aria-live="polite">
      {cell_under_cursor(reports, shadows) else editing.tool.hint}
    </p>
  </div>
}

fn cell_under_cursor(reports: [PanelReport], shadows: Shadows) -> Text? {
  square = try editing.cursor
  report = try reports.first_where(it => it.panel.area().has(square))
  for i, chain in report.chains {
    if report.panel.chain_cells(i).has(square) {
      (shade, state) = (shadows.at(square).label, chain.state.label.lower_ascii())
      return "{shade} shade here. Chain {i + 1} of #{report.number}: {state}."
    }
  }

  none
}

view Outline(area: Area, ...rect) {
  <rect
    x={area.left}
    y={area.top}
    width={area.right - area.left}
    height={area.bottom - area.top}
    rx=".15"
    ...
  />
}

view Surface(children: view()) {
  // The pointer that began the drag. A second finger is ignored.
  var holder: Int? = none

  fn press(pointer: PointerEvent) {
    if pointer.button != 0 or (editing.is_dragging and @holder is not none) { return }
    @holder = pointer.id
    editing.begin(square_under(pointer))
  }

  fn release(pointer: PointerEvent, is_canceled: Bool) {
    if @holder != pointer.id { return }
    @holder = none
    if is_canceled { editing.cancel() } else { editing.finish() }
  }

  <svg
    class="roof tool-{editing.tool.name}"
    viewBox="0 0 {roof.length} {roof.width}"
    role="application"
    aria-label="Roof"
    tabindex="0"
    aria-describedby="roof-keys"
    on.keydown={keys.on_roof(event)}
    on.blur={
      editing.cancel()
      editing.point_away()
    }
    on.pointerdown={press(event)}
    on.pointermove={
      if @holder is none or @holder == event.id { editing.point_at(square_under(event)) }
    }
    on.pointerup={release(event, is_canceled: false)}
    on.pointercancel={release(event, is_canceled: true)}
    on.pointerleave={editing.point_away()}
  >
    children()
  </svg>
}

fn square_under(pointer: PointerEvent) -> Square {
  side = pointer.width / F64(roof.length)
  Square { x: whole_squares(pointer.x / side), y: whole_squares(pointer.y / side) }
}

// A drag may leave the roof, so the limits here are far outside it.
fn whole_squares(squares: F64) -> Int { squares.floor().to_int_clamped(-500, 500) }
