// The lemmas for planning.stet.
part of planning

// With no chain skipped, each panel and the whole string make their labels' voltage.
spec fn Plan.labels_give_the_voltages(self, time: Time) -> Bool {
  panels = @chains(time)
  series_voltage(panels, 0) == volt / 100 * @layout.panels.sum(panel => panel.rating.volts.units)
    and every i, panel in @layout.panels {
      carried_voltage(panels[i], 0) == volt / 100 * panel.rating.volts.units
    }
}

proof fn voltages_are_the_labels(plan: Plan, time: Time) {
  claim plan.labels_give_the_voltages(time)
}

// Separate controllers each trim their own panel's most, which leaves at least what one would.
proof fn trimmed_one_by_one(plan: Plan, time: Time) {
  spec panels = plan.chains(time)
  claim plan.power(:separate, time)
    == panels.sum(chains => trimmed(most_power(chains), plan.settings))
  claim plan.power(:separate, time) >= trimmed(panels.sum(most_power), plan.settings)

  outputs = plan.outputs(:separate, time)
  prove every i, output in outputs { output.voltage * output.milliamps == most_power(panels[i]) }

  parts_lose_less(plan.settings, panels)
}

proof fn parts_lose_less(settings: Settings, panels: [List<Chain>]) {
  claim panels.sum(chains => trimmed(most_power(chains), settings))
    >= trimmed(panels.sum(most_power), settings)
    >= 0

  if panels.size > 0 { parts_lose_less(settings, panels[1..]) }
}

proof fn each_is_trimmed(settings: Settings, outputs: [Output]) {
  spec total = outputs.sum(output => trimmed(output.voltage * output.milliamps, settings))
  claim if settings.battery is some(battery) {
    10 * total <= outputs.size * settings.charge_amps.units * battery.volts * watt
  }

  // Trimming never takes all of the power.
  claim (total > 0) == (outputs.sum(output => output.voltage * output.milliamps) > 0)
}

proof fn grown_gives_the_same_power(
  plan: Plan,
  added: [Panel],
  grown: Plan,
  wiring: Wiring,
  time: Time,
) {
  require grown.is_grown_from(plan, added)
  claim grown.power(wiring, time) == plan.power_with(added, wiring, time)

  (real, said) = (grown.chains(time), plan.chains_with(added, time))
  own = plan.layout.panels.size
  prove every i in 0..own { identical(real[i], said[i]) } by {
    shade_is_all_that_matters(
      plan.layout.panels[i],
      grown.shadows_at(time),
      plan.shadows_at(time),
      time,
    )
  }

  prove every i in own..real.size { identical(real[i], said[i]) } by {
    place_does_not_matter(grown.layout.panels[i], grown.shadows_at(time), added[i - own], time)
  }
}

// A panel's chains depend only on the shade that lies on it.
proof fn shade_is_all_that_matters(panel: Panel, first: Shadows, second: Shadows, time: Time) {
  require every square: Square {
    not panel.area().has(square) or first.at(square) == second.at(square)
  }

  claim identical(panel.lit_chains(first, time), panel.lit_chains(second, time))
}

// With no shade, panels of one model and label have the same chains, wherever they lie.
proof fn place_does_not_matter(panel: Panel, shadows: Shadows, like: Panel, time: Time) {
  require panel.model == like.model and panel.rating == like.rating
  require every square: Square { not panel.area().has(square) or shadows.at(square) == :clear }
  claim identical(panel.lit_chains(shadows, time), like.lit_chains(Shadows(), time))
}
