// The lemmas for planning.stet.
part of planning

// With no chain skipped, each panel and the whole string make their labels' voltage.
spec fn Plan.labels_give_the_voltages(self, time: Time) -> Bool {
  panels = @chains(time)
  series_voltage(panels, 0) == 6 * @layout.panels.sum(panel => panel.rating.volts.units)
    and every i, panel in @layout.panels {
      carried_voltage(panels[i], 0) == 6 * panel.rating.volts.units
    }
}

proof fn voltages_are_the_labels(plan: Plan, time: Time) {
  claim plan.labels_give_the_voltages(time)

  panels = plan.chains(time)
  prove every i, panel in plan.layout.panels {
    carried_voltage(panels[i], 0) == 6 * panel.rating.volts.units
  }

  prove every n in 0..=panels.size {
    series_voltage(panels[..n], 0)
      == 6 * plan.layout.panels[..n].sum(panel => panel.rating.volts.units)
  }
}

// Separate controllers each trim their own panel's most, which leaves at least what one would.
proof fn trimmed_one_by_one(plan: Plan, time: Time) {
  spec panels = plan.chains(time)
  claim plan.power(:separate, time)
    == panels.sum(chains => plan.settings.trimmed(most_power(chains)))
  claim plan.power(:separate, time) >= plan.settings.trimmed(panels.sum(most_power))

  outputs = plan.outputs(:separate, time)
  prove every i, output in outputs { output.voltage * output.milliamps == most_power(panels[i]) }
  prove every n in 0..=panels.size {
    outputs[..n].sum(output => plan.settings.trimmed(output.voltage * output.milliamps))
      == panels[..n].sum(chains => plan.settings.trimmed(most_power(chains)))
  }

  parts_lose_less(plan.settings, panels)
}

proof fn parts_lose_less(settings: Settings, panels: [List<Chain>]) {
  claim panels.sum(chains => settings.trimmed(most_power(chains)))
    >= settings.trimmed(panels.sum(most_power))
    >= 0

  if panels.size > 0 {
    parts_lose_less(settings, panels[1..])
    prove most_power(panels[0]) >= 0
  }
}

proof fn each_is_trimmed(settings: Settings, outputs: [Output]) {
  spec total = outputs.sum(output => settings.trimmed(output.voltage * output.milliamps))
  claim if settings.battery is some(battery) {
    10 * total <= outputs.size * settings.charge_amps.units * battery.volts * watt
  }

  if settings.battery is some(battery) {
    most = settings.charge_amps.units * battery.volts * 60_000
    sum_bounds(outputs, output => settings.trimmed(output.voltage * output.milliamps), 0, most)
  }
}
