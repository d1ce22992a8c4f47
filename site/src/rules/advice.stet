// Which wiring to recommend.
import ./controller { overloads }
import ./planning { Plan }
import ./wiring { Wiring }

pub fn is_allowed(plan: Plan, wiring: Wiring) -> Bool {
  controller.can_take(wiring, plan.layout.panels, plan.settings)
}

// The allowed wiring that gives the most energy. A tie goes to the simplest, which comes first.
pub fn best(plan: Plan) -> Wiring? {
  claim if result is some(chosen) { not overloads(chosen, plan.layout.panels, plan.settings) }
  claim if result is some(chosen) { is_allowed(plan, chosen) }
  claim every other: Wiring {
    if is_allowed(plan, other) and not plan.layout.panels.is_empty() {
      result is some(chosen) and plan.watt_hours(chosen) >= plan.watt_hours(other)
    }
  }

  if plan.layout.panels.is_empty() { return none }
  better(plan, best_on_one_controller(plan), :separate)
}

// A wiring that runs the fridge without the cost of more controllers, if there is one.
pub fn enough_on_one_controller(plan: Plan) -> Wiring? {
  claim if result is some(chosen) { not overloads(chosen, plan.layout.panels, plan.settings) }
  claim if result is some(chosen) { plan.watt_hours(chosen) >= plan.settings.fridge_watt_hours }

  chosen = try best_on_one_controller(plan)
  if plan.watt_hours(chosen) >= plan.settings.fridge_watt_hours { chosen } else { none }
}

fn best_on_one_controller(plan: Plan) -> Wiring? {
  better(plan, better(plan, none, :series), :parallel)
}

fn better(plan: Plan, so_far: Wiring?, next: Wiring) -> Wiring? {
  if not is_allowed(plan, next) { return so_far }
  leader = so_far else return next
  if plan.watt_hours(next) > plan.watt_hours(leader) { next } else { leader }
}

// How much of the fridge's daily use a wiring covers.
pub fn percent_covered(plan: Plan, wiring: Wiring) -> Int {
  // Rounding never hides a shortfall.
  claim (result >= 100) == (plan.watt_hours(wiring) >= plan.settings.fridge_watt_hours)

  plan.watt_hours(wiring) * 100 / plan.settings.fridge_watt_hours
}
