// The lemmas for wiring.stet. Most show why a shared controller need only try the draws at which
// some chain is just at its limit.
part of wiring

proof fn series_is_best_at_a_limit(panels: [List<Chain>], best: Milli) {
  spec power = best * series_voltage(panels, best)

  require every chains in panels {
    every chain in chains { chain.limit * series_voltage(panels, chain.limit) <= power }
  }

  claim every milliamps: Milli { milliamps * series_voltage(panels, milliamps) <= power }

  // A string of panels is one long list of chains.
  string = panels.flat_map(chains => chains)
  prove every milliamps: Milli {
    series_voltage(panels, milliamps) == carried_voltage(string, milliamps)
  } by {
    sum_by_pieces(string, panels, chain => if chain.limit >= milliamps { chain.voltage } else { 0 })
  }

  prove every milliamps: Milli { power_at(string, milliamps) <= power } by {
    only_limits_are_worth_trying(string, best, milliamps)
  }
}

spec fn no_limit_beats(panels: [List<Chain>], power: Int) -> Bool {
  power >= 0 and every chains in panels {
    every chain in chains {
      voltage = carried_voltage(chains, chain.limit)
      voltage * parallel_current(panels, voltage) <= power
    }
  }
}

proof fn parallel_is_best_at_a_limit(panels: [List<Chain>], power: Int) {
  require no_limit_beats(panels, power)
  claim Wiring.parallel.never_beats(panels, power)

  prove every voltage in 1..=series_voltage(panels, 0) {
    voltage * parallel_current(panels, voltage) <= power
  } by {
    raise_to_a_limit(panels, power, voltage)
  }
}

// Any other voltage can be raised without losing any current, unless it has lost it all already.
proof fn raise_to_a_limit(panels: [List<Chain>], power: Int, voltage: Int) {
  require voltage > 0 and no_limit_beats(panels, power)
  decreases max(0, series_voltage(panels, 0) + 1 - voltage)
  claim voltage * parallel_current(panels, voltage) <= power

  if voltage > series_voltage(panels, 0) {
    // No panel can reach this voltage, which ends the climb.
    prove every chains in panels { carried_current(chains, voltage) == 0 } by {
      prove carried_voltage(chains, carried_current(chains, voltage)) <= carried_voltage(chains, 0)
      prove carried_voltage(chains, 0) <= series_voltage(panels, 0)
    }
  } else if every chains in panels {
    every chain in chains { carried_voltage(chains, chain.limit) != voltage }
  } {
    prove every chains in panels {
      carried_current(chains, voltage) <= carried_current(chains, voltage + 1)
    } by {
      most_current_is_a_limit(chains, voltage)
    }

    raise_to_a_limit(panels, power, voltage + 1)
  }
}

// A wiring could work at any one panel's current, or at the voltage that goes with it.
proof fn could_follow_one_panel(
  wiring: Wiring,
  panels: [List<Chain>],
  power: Int,
  index: Size,
  milliamps: Milli,
) {
  require index < panels.size and power >= 0 and wiring.never_beats(panels, power)
  claim power_at(panels[index], milliamps) <= power

  voltage = carried_voltage(panels[index], milliamps)
  match wiring {
    :series => { prove voltage <= series_voltage(panels, milliamps) }
    :parallel => if voltage > 0 {
      prove voltage <= carried_voltage(panels[index], 0) <= series_voltage(panels, 0)
      prove milliamps
        <= carried_current(panels[index], voltage)
        <= parallel_current(panels, voltage)
      prove voltage * parallel_current(panels, voltage) <= power
    }
    :separate => {}
  }
}

// Below one chain's voltage, a higher one costs no current.
proof fn a_low_voltage_is_beaten(panels: [List<Chain>], voltage: Int) {
  require are_lit(panels) and 0 < voltage < least_voltage and parallel_current(panels, voltage) > 0
  claim not Wiring.parallel.never_beats(panels, voltage * parallel_current(panels, voltage))

  prove every chains in panels {
    carried_current(chains, voltage) <= carried_current(chains, least_voltage)
  } by {
    spec reached = carried_voltage(chains, carried_current(chains, voltage))
    prove reached == 0 or reached >= least_voltage
  }

  prove parallel_current(panels, voltage) <= parallel_current(panels, least_voltage)
}
