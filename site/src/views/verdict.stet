// Which wiring best covers the fridge.
import ../rules/advice
import ../rules/planning { Plan }
import ../rules/wiring { Wiring }
import ./cautions { blocking_diodes, stepping_up }
import ./words

pub view Verdict(plan: Plan) {
  <section class="verdict" aria-label="Verdict">
    <p class="eyebrow">"Best for the fridge"</p>
    if plan.layout.panels.is_empty() {
      <h2>"No panels yet"</h2>
      <p class="reason">"Add one, and the three wirings are compared here."</p>
    } else if advice.best(plan) is some(best) {
      <h2>{best.label}</h2>
      <p class="reason">
        "{coverage(plan, best)} {alternative(plan, best)}"
        if blocking_diodes(plan, suggested(plan, best) else best) is some(note) { " {note}" }
        if stepping_up(plan, best) is some(note) { " {note}" }
        if plan.settings.battery is none { " No battery is set, so these figures are a best case." }
      </p>
    } else {
      <h2>"None is safe"</h2>
      <p class="reason">"A single panel is already over the controller's limits."</p>
    }
  </section>
}

fn coverage(plan: Plan, best: Wiring) -> Text {
  spare = plan.watt_hours(best) - plan.settings.fridge_watt_hours
  if spare < 0 {
    return "Even so, the fridge is {words.energy(-spare)} short each day."
  }

  "The fridge is covered, with {if spare == 0 { "nothing" } else { words.energy(spare) }} to spare."
}

// The wiring that the verdict offers beside the best.
fn suggested(plan: Plan, best: Wiring) -> Wiring? {
  if best == :separate { advice.enough_on_one_controller(plan) } else { none }
}

fn alternative(plan: Plan, best: Wiring) -> Text {
  if best != :separate { return "More controllers would add nothing." }
  enough = suggested(plan, best) else return ""
  "One controller would do too, {words.how(enough)}."
}
