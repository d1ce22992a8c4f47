// What a wiring's figures take for granted. Its card says so, and so does a verdict that offers it.
import ../rules/advice
import ../rules/planning { Plan }
import ../rules/wiring { Wiring }
import ./words

pub fn blocking_diodes(plan: Plan, wiring: Wiring) -> Text? {
  if wiring != :parallel { return none }
  var names = advice.needing_diodes(plan.layout.panels).map(index => "#{index + 1}")
  last = try names.pop()
  panels = if names.is_empty() { last } else { "{names.join(", ")} and {last}" }
  "In parallel, put a blocking diode on {panels}, or current can flow backwards."
}

pub fn stepping_up(plan: Plan, wiring: Wiring) -> Text? {
  if wiring != :separate { return none }
  ordinary = words.energy(try advice.without_stepping_up(plan))
  "Separate controllers must be able to step the voltage up. Ordinary ones would give {ordinary}."
}
