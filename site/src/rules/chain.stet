// Chains of cells that are joined end to end, as they are inside a panel or along a string of
// panels. The figures are whole numbers, so comparing them is exact.

// A voltage is counted in 600ths of a volt, so that two or three chains can share a label's
// hundredths with nothing left over. A power is such a voltage times milliamps.
pub const volt = 600
pub const watt = volt * 1000

pub const max_milli = 1_000_000

pub type Milli = Int where 0 <= it <= max_milli
pub type Voltage = Int where 0 <= it <= 1000 * volt

// A chain always makes the same voltage, and can carry any current up to its `limit`.
pub data Chain { voltage: Voltage, limit: Milli }

// A current that's too much for the chain goes round it, through its diode.
pub fn Chain.is_bypassed_at(self, milliamps: Int) -> Bool { milliamps > @limit }

pub fn Chain.voltage_added_at(self, milliamps: Int) -> Int {
  if @is_bypassed_at(milliamps) { 0 } else { @voltage }
}

// The claims are stated in terms of this: only the chains that can carry a current add their
// voltage.
pub spec fn carried_voltage(chains: [Chain], milliamps: Int) -> Int {
  claim result >= 0

  chains.sum(chain => if chain.limit >= milliamps { chain.voltage } else { 0 })
}

pub fn voltage_at(chains: [Chain], milliamps: Int) -> Int {
  claim result == carried_voltage(chains, milliamps)

  chains.sum(chain => chain.voltage_added_at(milliamps))
}

pub spec fn power_at(chains: [Chain], milliamps: Int) -> Int {
  milliamps * carried_voltage(chains, milliamps)
}

spec fn most_power_up_to(chains: [Chain], top: Milli) -> Int {
  opaque

  claim every milliamps in 0..=top { power_at(chains, milliamps) <= result }
  claim any milliamps in 0..=top { power_at(chains, milliamps) == result }

  if top == 0 {
    power_at(chains, 0)
  } else {
    max(power_at(chains, top), most_power_up_to(chains, top - 1))
  }
}

// The most that these chains could give by themselves, found by trying every current.
pub spec fn most_power(chains: [Chain]) -> Int { most_power_up_to(chains, max_milli) }

// The current at which a controller would settle, since it draws the most power.
pub fn best_current(chains: [Chain]) -> Milli {
  claim power_at(chains, result) == most_power(chains)
  claim result == 0 or any chain in chains { chain.limit == result }

  var best: Milli = 0
  for chain in chains {
    if chain.limit * voltage_at(chains, chain.limit) > best * voltage_at(chains, best) {
      best = chain.limit
    }
  }

  prove every milliamps in 0..=max_milli {
    power_at(chains, milliamps) <= power_at(chains, best)
  } by {
    only_limits_are_worth_trying(chains, best, milliamps)
  }

  best
}

pub proof fn only_limits_are_worth_trying(chains: [Chain], best: Milli, milliamps: Milli) {
  require every chain in chains { power_at(chains, chain.limit) <= power_at(chains, best) }
  claim power_at(chains, milliamps) <= power_at(chains, best)

  // Any other current can be raised without losing a chain, unless it has lost them all already.
  if chains.all(chain => chain.limit < milliamps) {
    prove carried_voltage(chains, milliamps) == 0
  } else if chains.all(chain => chain.limit != milliamps) {
    prove carried_voltage(chains, milliamps) == carried_voltage(chains, milliamps + 1)
    only_limits_are_worth_trying(chains, best, milliamps + 1)
  }
}

spec fn carried_current_up_to(chains: [Chain], voltage: Int, top: Milli) -> Milli {
  opaque

  claim result <= top and (result == 0 or carried_voltage(chains, result) >= voltage)
  claim every milliamps in result + 1..=top { carried_voltage(chains, milliamps) < voltage }

  if top == 0 or carried_voltage(chains, top) >= voltage {
    top
  } else {
    carried_current_up_to(chains, voltage, top - 1)
  }
}

// The most current that leaves these chains this voltage, found by trying every current.
pub spec fn carried_current(chains: [Chain], voltage: Int) -> Milli {
  carried_current_up_to(chains, voltage, max_milli)
}

pub proof fn most_current_is_a_limit(chains: [Chain], voltage: Int) {
  require voltage > 0

  spec most = carried_current(chains, voltage)
  claim most == 0 or any chain in chains { chain.limit == most }

  // Any other current could be raised without losing a chain.
  if chains.all(chain => chain.limit != most) {
    prove carried_voltage(chains, most) == carried_voltage(chains, most + 1)
    prove carried_voltage(chains, max_milli + 1) == 0
  }
}

// The most current that the chains can give while keeping up this voltage. It's 0 if they can't
// reach the voltage at all.
pub fn current_at(chains: [Chain], voltage: Int) -> Milli {
  claim if voltage > 0 { result == carried_current(chains, voltage) }
  claim result == 0 or carried_voltage(chains, result) >= voltage
  claim result == 0 or any chain in chains { chain.limit == result }
  claim every chain in chains {
    if carried_voltage(chains, chain.limit) >= voltage { chain.limit <= result }
  }

  var most: Milli = 0
  for chain in chains {
    if chain.limit > most and voltage_at(chains, chain.limit) >= voltage { most = chain.limit }
  }

  // Each of the two is a current that the other was compared with.
  spec swept = carried_current(chains, voltage)
  prove most <= swept
  prove if voltage > 0 { swept <= most } by { most_current_is_a_limit(chains, voltage) }

  most
}
