// How the three wirings compare, with a card for each.
import ../rules/advice
import ../rules/controller
import ../rules/planning { Plan }
import ../rules/wiring { Wiring }
import ../state/viewing
import ./cautions { blocking_diodes, stepping_up }
import ./words

pub view Comparison(plan: Plan) {
  live best = advice.best(plan)
  live scale = max(plan.unshaded().watt_hours(:separate), plan.settings.fridge_watt_hours)

  <div class="comparison" role="group" aria-label="Wiring to show on the boat">
    for wiring in Wiring.all {
      <WiringCard plan={plan} wiring={wiring} is_best={@best == wiring} scale={@scale}/>
    }
    <p class="key" aria-hidden="true">
      <span><i class="gained"></i>"A day's energy"</span>
      <span><i class="possible"></i>"Lost to shade"</span>
      <span><i class="need"></i>"The fridge"</span>
    </p>
  </div>
}

// `scale` is the number of watt-hours that fills the bar.
view WiringCard(plan: Plan, wiring: Wiring, is_best: Bool, scale: Int) {
  watt_hours = plan.watt_hours(wiring)
  covered = advice.percent_covered(plan, wiring)
  is_allowed = advice.is_allowed(plan, wiring)

  <button
    class="plain wiring wiring-{wiring.name}"
    class.unsafe={not is_allowed}
    aria-pressed={viewing.wiring == wiring}
    on.click={viewing.show_wiring(wiring)}
  >
    <span class="line">
      <strong>{wiring.label}</strong>
      if is_best { <span class="badge success">"Best"</span> }
      if plan.is_too_low(wiring) {
        <span class="badge warning">
          "Can't reach {words.volts(plan.settings.least_voltage())}"
        </span>
      }
      if not is_allowed { <span class="badge danger">{excess(plan, wiring)}</span> }
    </span>
    <span class="bar">
      <i class="possible" style.width="{percent(plan.unshaded().watt_hours(wiring), scale)}%"></i>
      <i class="gained" style.width="{percent(watt_hours, scale)}%"></i>
      <i class="need" style.left="{percent(plan.settings.fridge_watt_hours, scale)}%"></i>
    </span>
    <span class="line">
      <span class="energy">{words.energy(watt_hours)}</span>
      if plan.settings.battery is some(battery) {
        <span class="amp-hours muted">"{battery.amp_hours(watt_hours).with_commas()} Ah"</span>
      }
      <span class="covered" class.danger={covered < 100}>"{covered}% of the fridge's use"</span>
    </span>
    if more_panels(plan, wiring) is some(line) { <span class="more-panels">{line}</span> }
    if blocking_diodes(plan, wiring) is some(note) { <span class="diodes">{note}</span> }
    if stepping_up(plan, wiring) is some(note) { <span class="step-up muted">{note}</span> }
  </button>
}

fn percent(part: Int, whole: Int) -> F64 { F64(part * 1000 / whole) / 10.0 }

fn excess(plan: Plan, wiring: Wiring) -> Text {
  over = controller.excesses(wiring, plan.layout.panels, plan.settings)
  "Over the limit: {over.map(words.peak).join(", ")}"
}

fn more_panels(plan: Plan, wiring: Wiring) -> Text? {
  panels = (try advice.panels_to_add(plan, wiring)).with_noun("more panel", "more panels")
  "Add {panels} like #{plan.layout.panels.size}, in full sun, to cover the fridge."
}
