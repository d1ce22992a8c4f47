// Chains of cells that are joined end to end, as they are inside a panel or along a string of
// panels. The figures are whole millivolts, milliamps and microwatts, so comparing them is exact.

const max_milli = 1_000_000

pub type Milli = Int where 0 <= it <= max_milli

// A chain always makes the same voltage, and can carry any current up to its `limit`.
pub data Chain { millivolts: Milli, limit: Milli }

// A current that's too much for the chain goes round it, through its diode.
pub fn Chain.is_bypassed_at(self, milliamps: Int) -> Bool { milliamps > @limit }

pub fn Chain.voltage_at(self, milliamps: Int) -> Int {
  if @is_bypassed_at(milliamps) { 0 } else { @millivolts }
}

// The claims are stated in terms of this: only the chains that can carry a current add their
// voltage.
pub spec fn carried_voltage(chains: [Chain], milliamps: Int) -> Int {
  claim result >= 0

  chains.sum(chain => if chain.limit >= milliamps { chain.millivolts } else { 0 })
}

pub fn voltage_at(chains: [Chain], milliamps: Int) -> Int {
  claim result == carried_voltage(chains, milliamps)

  chains.sum(chain => chain.voltage_at(milliamps))
}

// The current at which a controller would settle, since it draws the most power. Only the chains'
// own limits are worth trying, as any other current could be raised without losing a chain.
pub fn best_current(chains: [Chain]) -> Milli {
  claim every chain in chains {
    chain.limit * carried_voltage(chains, chain.limit) <= result * carried_voltage(chains, result)
  }

  var best: Milli = 0
  for chain in chains {
    if chain.limit * voltage_at(chains, chain.limit) > best * voltage_at(chains, best) {
      best = chain.limit
    }
  }

  best
}

pub proof fn no_current_beats_best(chains: [Chain], milliamps: Milli) {
  spec best = best_current(chains)
  claim milliamps * carried_voltage(chains, milliamps) <= best * carried_voltage(chains, best)

  // Raise the current a milliamp at a time, until it meets a chain's limit or has passed them all.
  if chains.all(chain => chain.limit < milliamps) {
    prove carried_voltage(chains, milliamps) == 0
  } else if chains.all(chain => chain.limit != milliamps) {
    prove carried_voltage(chains, milliamps) == carried_voltage(chains, milliamps + 1)
    no_current_beats_best(chains, milliamps + 1)
  }
}

// The most current that the chains can give while keeping up this voltage. It's 0 if they can't
// reach the voltage at all.
pub fn current_at(chains: [Chain], millivolts: Int) -> Milli {
  claim result == 0 or carried_voltage(chains, result) >= millivolts
  claim every chain in chains {
    if carried_voltage(chains, chain.limit) >= millivolts { chain.limit <= result }
  }

  var most: Milli = 0
  for chain in chains {
    if chain.limit > most and voltage_at(chains, chain.limit) >= millivolts { most = chain.limit }
  }

  most
}
