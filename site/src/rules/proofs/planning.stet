// The lemmas for planning.stet.
part of planning

// With no chain skipped, each panel and the whole string make their labels' voltage.
spec fn Plan.labels_give_the_voltages(self, time: Time) -> Bool {
  panels = @chains(time)
  series_voltage(panels, 0) == volt / 100 * @layout.panels.sum(panel => panel.rating.volts.units)
    and every i, panel in @layout.panels {
      carried_voltage(panels[i], 0) == volt / 100 * panel.rating.volts.units
    }
}

proof fn voltages_are_the_labels(plan: Plan, time: Time) {
  claim plan.labels_give_the_voltages(time)
}

// Separate controllers each trim their own panel's most, which leaves at least what one would.
proof fn trimmed_one_by_one(plan: Plan, time: Time) {
  spec panels = plan.chains(time)
  claim plan.power(:separate, time)
    == panels.sum(chains => trimmed(most_power(chains), plan.settings))
  claim plan.power(:separate, time) >= trimmed(panels.sum(most_power), plan.settings)

  outputs = plan.outputs(:separate, time)
  prove every i, output in outputs { output.voltage * output.milliamps == most_power(panels[i]) }

  parts_lose_less(plan.settings, panels)
}

proof fn parts_lose_less(settings: Settings, panels: [List<Chain>]) {
  claim panels.sum(chains => trimmed(most_power(chains), settings))
    >= trimmed(panels.sum(most_power), settings)
    >= 0

  if panels.size > 0 { parts_lose_less(settings, panels[1..]) }
}

proof fn each_is_trimmed(settings: Settings, outputs: [Output]) {
  spec total = outputs.sum(output => trimmed(output.voltage * output.milliamps, settings))
  claim if settings.battery is some(battery) {
    10 * total <= outputs.size * settings.charge_amps.units * battery.volts * watt
  }

  // Trimming never takes all of the power.
  claim (total > 0) == (outputs.sum(output => output.voltage * output.milliamps) > 0)
}
