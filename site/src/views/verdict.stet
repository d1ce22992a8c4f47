// Which wiring best covers the fridge.
import ../rules/advice
import ../rules/planning { Plan }
import ../rules/wiring { Wiring }
import ./cautions { blocking_diodes, stepping_up }
import ./words

pub view Verdict(plan: Plan) {
  <section class="verdict" aria-label="Verdict">
    <p class="eyebrow">"Best for the fridge"</p>
    if plan.layout.panels.is_empty() {
      <h2>"No panels yet"</h2>
      <p class="reason">"Add one, and the three wirings are compared here."</p>
    } else if advice.best(plan) is some(best) {
      <h2>{best.label}</h2>
      <p class="reason">{sentences(plan, best).join(" ")}</p>
    } else {
      <h2>"None is safe"</h2>
      <p class="reason">"A single panel is already over the controller's limits."</p>
    }
  </section>
}

// All that's said about a recommendation, in order.
fn sentences(plan: Plan, best: Wiring) -> List<Text> {
  suggested = advice.suggested_beside(plan, best)

  // He may wire his boat either way, so the cautions cover both.
  offered: List<Wiring> = if suggested is some(other) { [best, other] } else { [best] }

  var said: List<Text> = [coverage(plan, best)]
  if alternative(best, suggested) is some(sentence) { said.push(sentence) }
  said.append(offered.filter_map(wiring => blocking_diodes(plan, wiring)))
  said.append(offered.filter_map(wiring => stepping_up(plan, wiring)))
  if plan.settings.battery is none {
    said.push("No battery is set, so these figures are a best case.")
  }

  said
}

fn coverage(plan: Plan, best: Wiring) -> Text {
  spare = plan.watt_hours(best) - plan.settings.fridge_watt_hours
  if spare < 0 {
    return "Even so, the fridge is {words.energy(-spare)} short each day."
  }

  "The fridge is covered, with {if spare == 0 { "nothing" } else { words.energy(spare) }} to spare."
}

fn alternative(best: Wiring, suggested: Wiring?) -> Text? {
  if best != :separate { return "More controllers would add nothing." }
  "One controller would do too, {words.how(try suggested)}."
}
