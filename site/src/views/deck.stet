// The boat, with the panels and the shade on its roof.
import ../rules/explain { PanelReport }
import ../rules/roof
import ../rules/shading { Shadows }
import ../state/viewing
import ./boat { Boat }
import ./panel_art { PanelArt, PanelTag, ShadeOver }

pub view Deck(reports: [PanelReport], shadows: Shadows) {
  <div class="sea sea-{viewing.time.name}">
    <div class="scene">
      <Boat/>
      <svg class="roof" viewBox="0 0 {roof.length} {roof.width}" role="img" aria-label="Roof">
        <g class="bare"><ShadeOver squares={roof.whole.squares()} shadows={shadows}/></g>
        for report in reports { <PanelArt report={report} shadows={shadows}/> }
        for report in reports { <PanelTag report={report}/> }
      </svg>
    </div>
  </div>
}
