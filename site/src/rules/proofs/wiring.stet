// The lemmas for wiring.stet. Most show why a shared controller need only try the draws at which
// some chain is just at its limit.
part of wiring

spec fn is_no_better(panels: [List<Chain>], least: Int, power: Int, milliamps: Int) -> Bool {
  voltage = series_voltage(panels, milliamps)
  voltage < least or milliamps * voltage <= power
}

spec fn no_current_limit_beats(panels: [List<Chain>], least: Int, power: Int) -> Bool {
  power >= 0 and every chains in panels {
    every chain in chains { is_no_better(panels, least, power, chain.limit) }
  }
}

proof fn series_is_best_at_a_limit(panels: [List<Chain>], least: Int, power: Int) {
  require no_current_limit_beats(panels, least, power)
  claim Wiring.series.never_beats(panels, least, power)

  prove every milliamps: Milli { is_no_better(panels, least, power, milliamps) } by {
    raise_the_current(panels, least, power, milliamps)
  }
}

// Any other current can be raised without losing a chain, unless it has lost them all already.
proof fn raise_the_current(panels: [List<Chain>], least: Int, power: Int, milliamps: Milli) {
  require no_current_limit_beats(panels, least, power)
  claim is_no_better(panels, least, power, milliamps)

  if every chains in panels {
    every chain in chains { chain.limit < milliamps }
  } {
    // Every chain is skipped, which ends the climb.
    prove every chains in panels { carried_voltage(chains, milliamps) == 0 }
  } else if every chains in panels {
    every chain in chains { chain.limit != milliamps }
  } {
    prove every chains in panels {
      carried_voltage(chains, milliamps) == carried_voltage(chains, milliamps + 1)
    }

    raise_the_current(panels, least, power, milliamps + 1)
  }
}

spec fn no_limit_beats(panels: [List<Chain>], least: Int, power: Int) -> Bool {
  power >= 0 and every chains in panels {
    every chain in chains {
      voltage = carried_voltage(chains, chain.limit)
      voltage < least or voltage * parallel_current(panels, voltage) <= power
    }
  }
}

proof fn parallel_is_best_at_a_limit(panels: [List<Chain>], least: Int, power: Int) {
  require no_limit_beats(panels, least, power)
  claim Wiring.parallel.never_beats(panels, least, power)

  prove every voltage in 1..=series_voltage(panels, 0) {
    voltage < least or voltage * parallel_current(panels, voltage) <= power
  } by {
    if voltage >= least { raise_to_a_limit(panels, least, power, voltage) }
  }
}

// Any other voltage can be raised without losing any current, unless it has lost it all already.
proof fn raise_to_a_limit(panels: [List<Chain>], least: Int, power: Int, voltage: Int) {
  require voltage > 0 and voltage >= least and no_limit_beats(panels, least, power)
  decreases max(0, series_voltage(panels, 0) + 1 - voltage)
  claim voltage * parallel_current(panels, voltage) <= power

  if voltage > series_voltage(panels, 0) {
    // No panel can reach this voltage, which ends the climb.
    prove every chains in panels { carried_current(chains, voltage) == 0 } by {
      prove carried_voltage(chains, carried_current(chains, voltage)) <= carried_voltage(chains, 0)
      prove carried_voltage(chains, 0) <= series_voltage(panels, 0)
    }
  } else if every chains in panels {
    every chain in chains { carried_voltage(chains, chain.limit) != voltage }
  } {
    prove every chains in panels {
      carried_current(chains, voltage) <= carried_current(chains, voltage + 1)
    } by {
      most_current_is_a_limit(chains, voltage)
    }

    raise_to_a_limit(panels, least, power, voltage + 1)
  }
}

// A wiring could work at any one panel's current, or at the voltage that goes with it.
proof fn could_follow_one_panel(
  wiring: Wiring,
  panels: [List<Chain>],
  least: Int,
  power: Int,
  index: Size,
  milliamps: Milli,
) {
  require index < panels.size and power >= 0 and wiring.never_beats(panels, least, power)
  claim carried_voltage(panels[index], milliamps) < least
    or power_at(panels[index], milliamps) <= power

  voltage = carried_voltage(panels[index], milliamps)
  match wiring {
    :series => { prove voltage <= series_voltage(panels, milliamps) }
    :parallel => if voltage > 0 and voltage >= least {
      prove voltage <= carried_voltage(panels[index], 0) <= series_voltage(panels, 0)
      prove milliamps
        <= carried_current(panels[index], voltage)
        <= parallel_current(panels, voltage)
      prove voltage * parallel_current(panels, voltage) <= power
    }
    :separate => {}
  }
}

// Below one chain's voltage, a higher one costs no current.
proof fn a_low_voltage_is_beaten(panels: [List<Chain>], least: Int, voltage: Int) {
  require are_lit(panels)
    and 0 < voltage < weakest_voltage
    and parallel_current(panels, voltage) > 0
  require voltage >= least
  claim not Wiring.parallel.never_beats(panels, least, voltage * parallel_current(panels, voltage))

  prove every chains in panels {
    carried_current(chains, voltage) <= carried_current(chains, weakest_voltage)
  } by {
    spec reached = carried_voltage(chains, carried_current(chains, voltage))
    prove reached == 0 or reached >= weakest_voltage
  }

  prove parallel_current(panels, voltage) <= parallel_current(panels, weakest_voltage)
}

// The panels are at the controller's choice, or give nothing if it has none.
spec fn work_at(wiring: Wiring, outputs: [Output], choice: Draw?) -> Bool {
  match choice {
    none => every output in outputs { output.voltage == 0 }
    some(draw) => if wiring == :series {
      outputs.sum(output => output.voltage) == draw.voltage
        and every output in outputs { output.milliamps == draw.milliamps }
    } else {
      (draw.voltage == 0 or outputs.sum(output => output.milliamps) == draw.milliamps)
        and every output in outputs {
          output.voltage == if output.milliamps == 0 { 0 } else { draw.voltage }
        }
    }
  }
}

// What the panels share is a factor of each one's power.
proof fn add_up_to_the_choice(wiring: Wiring, outputs: [Output], choice: Draw?) {
  require wiring == :separate or work_at(wiring, outputs, choice)
  claim wiring == :separate or outputs.sum(it => it.voltage * it.milliamps) == power_of(choice)

  if wiring != :separate and choice is some(draw) {
    if wiring == :series {
      sum_scaled(outputs, draw.milliamps, it => it.voltage, it => it.voltage * it.milliamps)
    } else {
      sum_scaled(outputs, draw.voltage, it => it.milliamps, it => it.voltage * it.milliamps)
    }
  }
}

proof fn gives_power_if_it_reaches(wiring: Wiring, panels: [List<Chain>], least: Int) {
  require are_lit(panels) and panels.size > 0 and wiring != :separate

  spec power = power_of(wiring.controller_choice(panels, least))
  claim (power > 0) == wiring.reaches(panels, least)

  // One milliamp is little enough for every chain.
  prove every chains in panels { carried_voltage(chains, 1) == carried_voltage(chains, 0) > 0 }
  if wiring == :series {
    prove series_voltage(panels, 1) == series_voltage(panels, 0) > 0
  } else {
    prove every index in 0..panels.size {
      carried_voltage(panels[index], 0) < least or power > 0
    } by {
      could_follow_one_panel(wiring, panels, least, power, index, 1)
    }
  }
}
