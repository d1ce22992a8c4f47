// The three ways to wire the panels. Here a panel is just its list of chains. `least` is the lowest
// voltage that a shared controller can charge from, and separate controllers take no notice of it.
import ./chain {
  Chain, Milli, best_current, carried_current, most_current_is_a_limit, carried_voltage, current_at,
  max_milli, most_power, power_at, voltage_at,
}

part proofs/wiring

pub table Wiring | label: Str {
  series         | "Series"
  parallel       | "Parallel"
  separate       | "Separate controllers"
}

// A panel at work.
pub type Output {
  pub readonly chains: List<Chain>,
  pub readonly voltage: Int,
  pub readonly milliamps: Milli,
}
  // All of its voltage, and so all of its power, comes from chains that aren't bypassed.
  claim 0 <= @voltage <= carried_voltage(@chains, @milliamps)

pub fn Output.power(self) -> Int {
  claim 0 <= result <= most_power(@chains)
  claim if @voltage == carried_voltage(@chains, @milliamps) {
    result == power_at(@chains, @milliamps)
  }

  @voltage * @milliamps
}

// In parallel, a panel can be held below the voltage that its working chains make.
pub fn Output.has_volts_to_spare(self) -> Bool { voltage_at(@chains, @milliamps) > @voltage }

// One chain's part of the panel's voltage.
pub fn Output.voltage_from(self, chain: Chain) -> Int {
  claim if chain.limit < @milliamps { result == 0 }
  spec whole = carried_voltage(@chains, @milliamps)
  claim if chain.limit >= @milliamps and @voltage > 0 {
    result * whole <= @voltage * chain.voltage < (result + 1) * whole
  }

  if @voltage == 0 { return 0 }
  @voltage * chain.voltage_added_at(@milliamps) / voltage_at(@chains, @milliamps)
}

fn at_current(chains: [Chain], milliamps: Milli) -> Output {
  Output { chains, voltage: voltage_at(chains, milliamps), milliamps }
}

fn idle(chains: [Chain]) -> Output { Output { chains, voltage: 0, milliamps: 0 } }

// A panel that can't reach the voltage gives nothing, and takes nothing back.
fn at_voltage(chains: [Chain], voltage: Int) -> Output {
  require voltage >= 0

  milliamps = current_at(chains, voltage)
  Output { chains, voltage: if milliamps == 0 { 0 } else { voltage }, milliamps }
}

// What a controller takes from all of its panels together.
pub data Draw { voltage: Int, milliamps: Int }

pub fn Draw.power(self) -> Int { @voltage * @milliamps }

pub fn Draw.can_charge(self, least: Int) -> Bool { @voltage >= least }

// The voltage of the whole string, when this current passes through every panel.
pub spec fn series_voltage(panels: [List<Chain>], milliamps: Int) -> Int {
  panels.sum(chains => carried_voltage(chains, milliamps))
}

// The current from all of the panels, when each is held at this voltage.
pub spec fn parallel_current(panels: [List<Chain>], voltage: Int) -> Int {
  panels.sum(chains => carried_current(chains, voltage))
}

// The panels could really give this to a shared controller.
pub spec fn Wiring.can_give(self, panels: [List<Chain>], draw: Draw) -> Bool {
  match self {
    :series =>
      0 <= draw.milliamps <= max_milli and draw.voltage == series_voltage(panels, draw.milliamps)
    :parallel => draw.voltage == 0 or draw.milliamps == parallel_current(panels, draw.voltage)
    :separate => false
  }
}

// With no chain skipped, there's the least voltage. Even a dark chain makes its share.
pub spec fn Wiring.reaches(self, panels: [List<Chain>], least: Int) -> Bool {
  match self {
    :series => series_voltage(panels, 0) >= least
    :parallel => any chains in panels { carried_voltage(chains, 0) >= least }
    :separate => true
  }
}

// At no current in series, and at no voltage in parallel, would the panels give more than this
// without falling below the least voltage. No panel reaches a higher voltage than all of their
// chains would end to end.
pub spec fn Wiring.never_beats(self, panels: [List<Chain>], least: Int, power: Int) -> Bool {
  match self {
    :series => every milliamps: Milli {
      voltage = series_voltage(panels, milliamps)
      voltage < least or milliamps * voltage <= power
    }
    :parallel => every voltage in 1..=series_voltage(panels, 0) {
      voltage < least or voltage * parallel_current(panels, voltage) <= power
    }
    :separate => panels.sum(most_power) <= power
  }
}

// The draws that a shared controller chooses among, with the most powerful first. At each of them,
// some chain is just at its limit.
pub fn Wiring.draws(self, panels: [List<Chain>]) -> List<Draw> {
  claim every draw in result { draw.voltage >= 0 }
  claim every later, weaker in result {
    every stronger in result[..later] {
      stronger.voltage * stronger.milliamps >= weaker.voltage * weaker.milliamps
    }
  }

  claim every draw in result { @can_give(panels, draw) }
  claim every draw in result { @reaches(panels, draw.voltage) }
  claim every chains in panels {
    every chain in chains {
      match self {
        :series => any draw in result { draw.milliamps == chain.limit }
        :parallel => any draw in result { draw.voltage == carried_voltage(chains, chain.limit) }
        :separate => true
      }
    }
  }

  var found = List<Draw>()
  for chains in panels {
    for chain in chains {
      draw = match self {
        :series => Draw {
          voltage: panels.sum(other => voltage_at(other, chain.limit)),
          milliamps: chain.limit,
        }
        :parallel => {
          voltage = voltage_at(chains, chain.limit)
          Draw { voltage, milliamps: panels.sum(other => current_at(other, voltage)) }
        }
        :separate => return []
      }

      prove @can_give(panels, draw)
      prove every other in panels {
        carried_voltage(other, chain.limit) <= carried_voltage(other, 0)
      }

      if not found.has(draw) { found.push(draw) }
    }
  }

  found.sorted_by(draw => -draw.power())
}

// Where a shared controller settles. It's the first that the page lists, or none if no draw can
// charge the battery.
pub fn Wiring.controller_choice(self, panels: [List<Chain>], least: Int) -> Draw? {
  claim result == @draws(panels).first_where(draw => draw.voltage >= least)
  claim if result is some(chosen) {
    chosen.voltage >= max(0, least) and @can_give(panels, chosen) and @reaches(panels, least)
  }

  claim self == :separate or @never_beats(panels, least, power_of(result))

  choice = @draws(panels).first_where(draw => draw.can_charge(least))
  spec power = power_of(choice)
  prove if self == :series { @never_beats(panels, least, power) } by {
    series_is_best_at_a_limit(panels, least, power)
  }

  prove if self == :parallel { @never_beats(panels, least, power) } by {
    parallel_is_best_at_a_limit(panels, least, power)
  }

  choice
}

pub spec fn power_of(choice: Draw?) -> Int {
  if choice is some(draw) { draw.voltage * draw.milliamps } else { 0 }
}

// In series, one current passes through every panel.
fn in_series(panels: [List<Chain>], least: Int) -> List<Output> {
  choice =
    Wiring.series.controller_choice(panels, least) else return panels.map(chains => idle(chains))
  panels.map(chains => at_current(chains, choice.milliamps))
}

// In parallel, the panels share one voltage.
fn in_parallel(panels: [List<Chain>], least: Int) -> List<Output> {
  choice =
    Wiring.parallel.controller_choice(panels, least) else return panels.map(chains => idle(chains))
  panels.map(chains => at_voltage(chains, choice.voltage))
}

// With a controller of its own, a panel works at its own best current.
fn alone(chains: [Chain]) -> Output { at_current(chains, best_current(chains)) }

// What each panel gives, in the same order.
pub fn Wiring.run(self, panels: [List<Chain>], least: Int) -> List<Output> {
  claim result.size == panels.size
  claim every i, output in result { identical(output.chains, panels[i]) }
  claim every a in result {
    every b in result {
      match self {
        :series => a.milliamps == b.milliamps
        :parallel => a.voltage == b.voltage or a.milliamps == 0 or b.milliamps == 0
        :separate => true
      }
    }
  }

  // The panels work at the controller's choice, and add up to it.
  claim if self == :series and @controller_choice(panels, least) is some(choice) {
    result.sum(output => output.voltage) == choice.voltage
      and every output in result { output.milliamps == choice.milliamps }
  }

  claim if self == :parallel and @controller_choice(panels, least) is some(choice) {
    (choice.voltage == 0 or result.sum(output => output.milliamps) == choice.milliamps)
      and every output in result {
        output.voltage == if output.milliamps == 0 { 0 } else { choice.voltage }
      }
  }

  claim if self != :separate and @controller_choice(panels, least) is none {
    every output in result { output.voltage == 0 and output.milliamps == 0 }
  }

  claim if self == :separate {
    every output in result {
      output.voltage * output.milliamps == most_power(output.chains)
    }
  }

  // Unless the current is shared, one of a panel's own chains sets it.
  claim self == :series or every output in result {
    output.milliamps == 0 or any chain in output.chains { chain.limit == output.milliamps }
  }

  claim if self == :separate
      or (self == :series and @controller_choice(panels, least) is not none) {
    every output in result {
      output.voltage == carried_voltage(output.chains, output.milliamps)
    }
  }

  match self {
    :series => in_series(panels, least)
    :parallel => in_parallel(panels, least)
    :separate => panels.map(chains => alone(chains))
  }
}

pub fn Wiring.power(self, panels: [List<Chain>], least: Int) -> Int {
  // No wiring yields more than the panels would separately.
  claim 0 <= result <= panels.sum(most_power)
  claim if self == :separate { result == panels.sum(most_power) }
  claim result == @run(panels, least).sum(output => output.voltage * output.milliamps)
  claim self == :separate or result == power_of(@controller_choice(panels, least))
  claim @never_beats(panels, least, result)

  outputs = @run(panels, least)
  var total = 0
  for i, output in outputs {
    invariant 0 <= total <= panels[..i].sum(most_power)

    total += output.power()
  }

  proof add_up_to_the_choice(self, outputs, @controller_choice(panels, least))
  total
}

// Sharing a controller can waste panels, but never all of them. It gives as much as any one would
// at any current that leaves the least voltage.
pub proof fn no_worse_than_one_panel(
  wiring: Wiring,
  panels: [List<Chain>],
  least: Int,
  index: Size,
) {
  require index < panels.size

  spec power = wiring.power(panels, least)
  claim every milliamps: Milli {
    carried_voltage(panels[index], milliamps) < least or power_at(panels[index], milliamps) <= power
  }

  claim if least == 0 { power >= most_power(panels[index]) }

  prove every milliamps: Milli {
    carried_voltage(panels[index], milliamps) < least or power_at(panels[index], milliamps) <= power
  } by {
    could_follow_one_panel(wiring, panels, least, power, index, milliamps)
  }
}

// A real chain gives a little, even with the smallest label and in the deepest shade.
pub const weakest_voltage = 20

pub spec fn are_lit(panels: [List<Chain>]) -> Bool {
  every chains in panels {
    chains.size > 0
      and every chain in chains { chain.voltage >= weakest_voltage and chain.limit > 0 }
  }
}

// If the wiring reaches the least voltage, only in parallel can a panel be left with no current, or
// held below its chains' voltage.
pub spec fn Wiring.keeps_working(self, output: Output, is_reached: Bool) -> Bool {
  if not is_reached {
    output.milliamps == 0
  } else if self == :parallel {
    output.milliamps == 0 or output.voltage >= weakest_voltage
  } else {
    output.milliamps > 0 and output.voltage == carried_voltage(output.chains, output.milliamps)
  }
}

pub proof fn lit_panels_work(wiring: Wiring, panels: [List<Chain>], least: Int, index: Size) {
  require are_lit(panels) and index < panels.size
  claim wiring.keeps_working(wiring.run(panels, least)[index], wiring.reaches(panels, least))

  if wiring != :separate { gives_power_if_it_reaches(wiring, panels, least) }
  if wiring.controller_choice(panels, least) is some(choice) {
    if wiring == :parallel and choice.voltage < weakest_voltage {
      a_low_voltage_is_beaten(panels, least, choice.voltage)
    }
  }

  first = panels[index][0]
  prove carried_voltage(panels[index], first.limit) >= first.voltage
}

pub proof fn lit_panels_give_power(wiring: Wiring, panels: [List<Chain>], least: Int) {
  require are_lit(panels)

  spec drawn = wiring.run(panels, least).sum(output => output.voltage * output.milliamps)
  claim (drawn > 0) == (panels.size > 0 and wiring.reaches(panels, least))

  outputs = wiring.run(panels, least)
  if panels.size > 0 and wiring == :separate {
    prove 0
      < power_at(panels[0], 1)
      <= most_power(panels[0])
      == outputs[0].voltage * outputs[0].milliamps
  } else if panels.size > 0 {
    gives_power_if_it_reaches(wiring, panels, least)
    add_up_to_the_choice(wiring, outputs, wiring.controller_choice(panels, least))
  }
}
