// Which wiring best covers the fridge, and how the three compare.
import ../rules/advice
import ../rules/controller
import ../rules/planning { Plan }
import ../rules/wiring { Wiring }
import ../state/viewing
import ./words

pub view Verdict(plan: Plan) {
  <section class="verdict" aria-label="Verdict">
    <p class="eyebrow">"Best for the fridge"</p>
    if plan.layout.panels.is_empty() {
      <h2>"No panels yet"</h2>
      <p class="reason">"Add one, and the three wirings are compared here."</p>
    } else if advice.best(plan) is some(best) {
      <h2>{best.label}</h2>
      <p class="reason">
        "{coverage(plan, best)} {alternative(plan, best)}"
        if blocking_diodes(plan, suggested(plan, best) else best) is some(note) { " {note}" }
        if stepping_up(plan, best) is some(note) { " {note}" }
        if plan.settings.battery is none { " No battery is set, so these figures are a best case." }
      </p>
    } else {
      <h2>"None is safe"</h2>
      <p class="reason">"A single panel is already over the controller's limits."</p>
    }
  </section>
}

fn coverage(plan: Plan, best: Wiring) -> Text {
  spare = plan.watt_hours(best) - plan.settings.fridge_watt_hours
  if spare < 0 {
    return "Even so, the fridge is {words.energy(-spare)} short each day."
  }

  "The fridge is covered, with {if spare == 0 { "nothing" } else { words.energy(spare) }} to spare."
}

// The wiring that the verdict offers beside the best.
fn suggested(plan: Plan, best: Wiring) -> Wiring? {
  if best == :separate { advice.enough_on_one_controller(plan) } else { none }
}

fn alternative(plan: Plan, best: Wiring) -> Text {
  if best != :separate { return "More controllers would add nothing." }
  enough = suggested(plan, best) else return ""
  "One controller would do too, {words.how(enough)}."
}

fn blocking_diodes(plan: Plan, wiring: Wiring) -> Text? {
  if wiring != :parallel { return none }
  var names = advice.needing_diodes(plan.layout.panels).map(index => "#{index + 1}")
  last = try names.pop()
  panels = if names.is_empty() { last } else { "{names.join(", ")} and {last}" }
  "In parallel, put a blocking diode on {panels}, or current can flow backwards."
}

fn stepping_up(plan: Plan, wiring: Wiring) -> Text? {
  if wiring != :separate { return none }
  ordinary = words.energy(try advice.without_stepping_up(plan))
  "Separate controllers must be able to step the voltage up. Ordinary ones would give {ordinary}."
}

fn more_panels(plan: Plan, wiring: Wiring) -> Text? {
  panels = (try advice.panels_to_add(plan, wiring)).with_noun("more panel", "more panels")
  "Add {panels} like #{plan.layout.panels.size}, in full sun, to cover the fridge."
}

pub view Comparison(plan: Plan) {
  live best = advice.best(plan)
  live scale = max(plan.unshaded().watt_hours(:separate), plan.settings.fridge_watt_hours)

  <div class="comparison" role="group" aria-label="Wiring to show on the boat">
    for wiring in Wiring.all {
      <Choice plan={plan} wiring={wiring} is_best={@best == wiring} scale={@scale}/>
    }
    <p class="key" aria-hidden="true">
      <span><i class="gained"></i>"A day's energy"</span>
      <span><i class="possible"></i>"Lost to shade"</span>
      <span><i class="need"></i>"The fridge"</span>
    </p>
  </div>
}

// `scale` is the number of watt-hours that fills the bar.
view Choice(plan: Plan, wiring: Wiring, is_best: Bool, scale: Int) {
  watt_hours = plan.watt_hours(wiring)
  covered = advice.percent_covered(plan, wiring)
  is_allowed = advice.is_allowed(plan, wiring)

  <button
    class="plain choice choice-{wiring.name}"
    class.unsafe={not is_allowed}
    aria-pressed={viewing.wiring == wiring}
    on.click={viewing.show_wiring(wiring)}
  >
    <span class="line">
      <strong>{wiring.label}</strong>
      if is_best { <span class="badge success">"Best"</span> }
      if plan.is_too_low(wiring) {
        <span class="badge warning">
          "Can't reach {words.volts(plan.settings.least_voltage())}"
        </span>
      }
      if not is_allowed { <span class="badge danger">{excess(plan, wiring)}</span> }
    </span>
    <span class="bar">
      <i class="possible" style.width="{percent(plan.unshaded().watt_hours(wiring), scale)}%"></i>
      <i class="gained" style.width="{percent(watt_hours, scale)}%"></i>
      <i class="need" style.left="{percent(plan.settings.fridge_watt_hours, scale)}%"></i>
    </span>
    <span class="line">
      <span class="energy">{words.energy(watt_hours)}</span>
      if plan.settings.battery is some(battery) {
        <span class="amp-hours muted">"{battery.amp_hours(watt_hours).with_commas()} Ah"</span>
      }
      <span class="covered" class.danger={covered < 100}>"{covered}% of the fridge's use"</span>
    </span>
    if more_panels(plan, wiring) is some(line) { <span class="more-panels">{line}</span> }
    if blocking_diodes(plan, wiring) is some(note) { <span class="diodes">{note}</span> }
    if stepping_up(plan, wiring) is some(note) { <span class="step-up muted">{note}</span> }
  </button>
}

fn percent(part: Int, whole: Int) -> F64 { F64(part * 1000 / whole) / 10.0 }

fn excess(plan: Plan, wiring: Wiring) -> Text {
  over = controller.excesses(wiring, plan.layout.panels, plan.settings)
  "Over the limit: {over.map(words.peak).join(", ")}"
}
