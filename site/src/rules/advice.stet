// Which wiring to recommend, and which diodes and how many more panels it needs.
import ./added_panels { added_panels_give_what_was_said, is_grown_from, watt_hours_with }
import ./chain { volt }
import ./controller { fits_alone, is_within_limits, overloads }
import ./panel { Panel }
import ./planning { Plan, no_day_beats_separate }
import ./shading { Time }
import ./wiring { Wiring }

pub fn is_allowed(plan: Plan, wiring: Wiring) -> Bool {
  claim result == is_within_limits(wiring, plan.layout.panels, plan.settings)

  controller.can_take(wiring, plan.layout.panels, plan.settings)
}

// It's within the limits, and can charge the battery.
spec fn is_in_the_running(plan: Plan, wiring: Wiring) -> Bool {
  is_allowed(plan, wiring) and not plan.is_too_low(wiring)
}

// More energy wins. A tie goes to series, and then to parallel.
spec fn beats(plan: Plan, winner: Wiring, loser: Wiring) -> Bool {
  wins_a_tie = winner == :series or loser == :separate
  plan.watt_hours(winner) > plan.watt_hours(loser)
    or (plan.watt_hours(winner) == plan.watt_hours(loser) and wins_a_tie)
}

spec fn would_do_on_one_controller(plan: Plan, wiring: Wiring) -> Bool {
  wiring != :separate
    and is_allowed(plan, wiring)
    and plan.watt_hours(wiring) >= plan.settings.fridge_watt_hours
}

// Of the allowed wirings that can charge the battery, the one that gives the most energy. A tie
// goes to the simplest, which comes first.
pub fn best(plan: Plan) -> Wiring? {
  claim if result is some(chosen) { not overloads(chosen, plan.layout.panels, plan.settings) }
  claim if result is some(chosen) { is_in_the_running(plan, chosen) }
  claim every other: Wiring {
    if is_allowed(plan, other) and not plan.layout.panels.is_empty() {
      result is some(chosen) and plan.watt_hours(chosen) >= plan.watt_hours(other)
    }
  }

  claim if result is some(chosen) {
    every other: Wiring {
      if other != chosen and is_in_the_running(plan, other) { beats(plan, chosen, other) }
    }
  }

  // The verdict says "A single panel is already over" and "More controllers would add nothing".
  claim (result is none)
    == (plan.layout.panels.is_empty()
      or plan.layout.panels.any(panel => not fits_alone(panel, plan.settings)))
  claim if result is some(chosen) { plan.watt_hours(chosen) == plan.watt_hours(:separate) }

  if plan.layout.panels.is_empty() { return none }
  proof no_day_beats_separate(plan, :series)
  proof no_day_beats_separate(plan, :parallel)
  better(plan, best_on_one_controller(plan), :separate)
}

// A wiring that runs the fridge without the cost of more controllers, if there is one.
pub fn enough_on_one_controller(plan: Plan) -> Wiring? {
  claim if result is some(chosen) { not overloads(chosen, plan.layout.panels, plan.settings) }
  claim if result is some(chosen) { not plan.is_too_low(chosen) }
  claim (result is not none) == any wiring: Wiring { would_do_on_one_controller(plan, wiring) }
  claim if result is some(chosen) {
    would_do_on_one_controller(plan, chosen) and every other: Wiring {
      if other != chosen and would_do_on_one_controller(plan, other) { beats(plan, chosen, other) }
    }
  }

  chosen = try best_on_one_controller(plan)
  if plan.watt_hours(chosen) >= plan.settings.fridge_watt_hours { chosen } else { none }
}

// The cheaper wiring to offer beside the best. There's none if the best has just one controller.
pub fn suggested_beside(plan: Plan, best_wiring: Wiring) -> Wiring? {
  claim (result is not none)
    == (best_wiring == :separate
      and any wiring: Wiring { would_do_on_one_controller(plan, wiring) })
  claim result is none or result == enough_on_one_controller(plan)

  if best_wiring == :separate { enough_on_one_controller(plan) } else { none }
}

fn best_on_one_controller(plan: Plan) -> Wiring? {
  better(plan, better(plan, none, :series), :parallel)
}

fn better(plan: Plan, so_far: Wiring?, next: Wiring) -> Wiring? {
  if not is_allowed(plan, next) or plan.is_too_low(next) { return so_far }
  leader = so_far else return next
  if plan.watt_hours(next) > plan.watt_hours(leader) { next } else { leader }
}

// The day's energy from ordinary separate controllers, if it's less than from those that can step
// the voltage up.
pub fn without_stepping_up(plan: Plan) -> Int? {
  claim match result {
    some(energy) => energy == plan.ordinary_watt_hours() < plan.watt_hours(:separate)
    none =>
      plan.settings.battery is none or plan.ordinary_watt_hours() == plan.watt_hours(:separate)
  }

  if plan.settings.battery is none { return none }
  ordinary = plan.ordinary_watt_hours()
  if ordinary < plan.watt_hours(:separate) { ordinary } else { none }
}

// The positions of the panels that need a blocking diode in parallel. Shade moves, so this goes by
// the labels alone.
pub fn needing_diodes(panels: [Panel]) -> List<Size> {
  claim every i, panel in panels {
    result.has(i)
      == any j, other in panels { j != i and panel.rating.open_volts < other.rating.volts }
  }

  claim every i in result { i < panels.size }
  claim every later in 1..result.size { result[later - 1] < result[later] }

  var found = List<Size>()
  for i, panel in panels {
    if panels.any(other => panel.rating.open_volts < other.rating.volts) { found.push(i) }
  }

  found
}

// The harm: in parallel, a panel that has no diode is held above its open-circuit voltage.
pub proof fn no_other_panel_is_driven_backwards(plan: Plan, time: Time) {
  spec panels = plan.layout.panels
  claim every i, panel in panels {
    needing_diodes(panels).has(i) or every output in plan.outputs(:parallel, time) {
      output.voltage * 100 <= panel.rating.open_volts.units * volt
    }
  }
}

// How much of the fridge's daily use a wiring covers.
pub fn percent_covered(plan: Plan, wiring: Wiring) -> Int {
  spec need = plan.settings.fridge_watt_hours
  claim result * need <= 100 * plan.watt_hours(wiring) < (result + 1) * need

  // Rounding never hides a shortfall.
  claim (result >= 100) == (plan.watt_hours(wiring) >= plan.settings.fridge_watt_hours)

  plan.watt_hours(wiring) * 100 / plan.settings.fridge_watt_hours
}

const most_to_add = 3

// This many copies of the highest-numbered panel.
spec fn copies(plan: Plan, count: Size) -> List<Panel> {
  if plan.layout.panels.last() is some(last) { List.filled(count, last) } else { [] }
}

spec fn would_cover(plan: Plan, wiring: Wiring, count: Size) -> Bool {
  watt_hours_with(plan, copies(plan, count), wiring) >= plan.settings.fridge_watt_hours
}

// The rule: the wiring falls short, this many more would cover the fridge, and fewer wouldn't.
spec fn is_the_fewest(plan: Plan, wiring: Wiring, count: Size) -> Bool {
  not plan.layout.panels.is_empty()
    and plan.watt_hours(wiring) < plan.settings.fridge_watt_hours
    and would_cover(plan, wiring, count)
    and every fewer in 1..count { not would_cover(plan, wiring, fewer) }
}

// The fewest copies of the last panel, in full sun, with which a wiring that falls short would
// cover the fridge. This is advice too, so it never takes the wiring over the controller's limits.
pub fn panels_to_add(plan: Plan, wiring: Wiring) -> Size? {
  claim if result is some(count) { 1 <= count <= 3 }
  claim every count in 1..=3 {
    (result == count)
      == (is_the_fewest(plan, wiring, count)
        and is_within_limits(wiring, plan.layout.panels + copies(plan, count), plan.settings))
  }

  // The harm: he buys the panels, and they ruin his controller.
  claim if result is some(count) {
    not overloads(wiring, plan.layout.panels + copies(plan, count), plan.settings)
  }

  last = try plan.layout.panels.last()
  need = plan.settings.fridge_watt_hours
  if plan.watt_hours(wiring) >= need { return none }

  for count in 1..=most_to_add {
    added = List.filled(count, last)
    if watt_hours_with(plan, added, wiring) >= need {
      is_safe = controller.can_take(wiring, plan.layout.panels + added, plan.settings)
      return if is_safe { count } else { none }
    }
  }

  none
}

// If he really adds the panels that are named, the fridge is covered. With any fewer, it isn't.
pub proof fn the_advice_works(plan: Plan, wiring: Wiring, added: Size, grown: Plan) {
  claim if panels_to_add(plan, wiring) is some(count)
      and added <= count
      and is_grown_from(grown, plan, copies(plan, added)) {
    grown.watt_hours(wiring) == watt_hours_with(plan, copies(plan, added), wiring)
      and (grown.watt_hours(wiring) >= plan.settings.fridge_watt_hours) == (added == count)
  }

  count = panels_to_add(plan, wiring) else return
  if added > count or not is_grown_from(grown, plan, copies(plan, added)) { return }
  more = copies(plan, added)
  said = watt_hours_with(plan, more, wiring)
  added_panels_give_what_was_said(plan, more, grown, wiring)
  if added == 0 {
    added_panels_give_what_was_said(plan, more, plan, wiring)
    prove said == plan.watt_hours(wiring)
  }

  prove (said >= plan.settings.fridge_watt_hours) == (added == count)
}
