// The boat at one time of day, and what the shade costs then.
import icons { Icon }
import widgets/tabs
import ../rules/explain { PanelReport }
import ../rules/planning { Plan }
import ../rules/shading { Time }
import ../state/viewing
import ./deck { Deck }
import ./panel_art { Legend }
import ./toolbar { Toolbar }
import ./warning { Warning }
import ./words

pub view Bench(plan: Plan, reports: [PanelReport]) {
  <section class="sheet bench" aria-label="The boat">
    <tabs.Tabs
      id="times"
      aria-label="Time of day"
      items={Time.all}
      selected={viewing.time}
      on.select={viewing.show_time(value)}
    >
      view label(time) { <TimeLabel time={time}/> }
    </tabs.Tabs>
    <tabs.Panel id="times">
      <Deck reports={reports} shadows={plan.shadows_at(viewing.time)}/>
      <Warning plan={plan} role="alert"/>
      <Toolbar/>
      <footer>
        <p class="cost"><Cost plan={plan}/></p>
        <Legend reports={reports}/>
      </footer>
    </tabs.Panel>
  </section>
}

view TimeLabel(time: Time) {
  match time {
    :morning => <Icon name={icons.sunrise}/>
    :noon => <Icon name={icons.sun}/>
    :afternoon => <Icon name={icons.sunset}/>
  }
  {time.label}
}

view Cost(plan: Plan) {
  (time, wiring) = (viewing.time, viewing.wiring)
  shaded = plan.shaded_cell_count(time)
  power = words.watts(plan.power(wiring, time))

  possible = words.watts(plan.unshaded().power(wiring, time))

  if plan.layout.panels.is_empty() {
    "The roof is bare. Choose Panels, and add one to begin."
  } else if plan.is_too_low(wiring) {
    "The panels can't reach the {words.volts(plan.settings.least_voltage())} that the battery "
    "needs {words.how(wiring)}."
  } else if shaded == 0 {
    "No cell is shaded {words.when(time)}, and the roof gives {power} {words.how(wiring)}."
  } else {
    "Shade on " <strong>"{shaded} of {plan.cell_count()} cells"</strong>
    " costs " <strong>"{explain.percent_lost(plan, wiring, time)}% of the power"</strong>
    " {words.how(wiring)}, which leaves {power} of {possible}."
  }
}
