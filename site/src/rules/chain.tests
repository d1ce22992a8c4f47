fn nine_volt_chains(limits: [Milli]) -> List<Chain> {
  limits.map(limit => Chain { voltage: 9 * volt, limit })
}

test "a slightly shaded chain holds its neighbor back, and a dark one is bypassed" {
  // 7 A at 18 V beats 10 A at 9 V, but 4 A at 18 V doesn't.
  expect best_current(nine_volt_chains([10_000, 7000])) == 7000
  expect best_current(nine_volt_chains([10_000, 4000])) == 10_000
  expect best_current([]) == 0
}

test "a higher voltage needs more chains, so the darker ones set the current" {
  chains = nine_volt_chains([4000, 10_000, 7000])
  voltages = [9 * volt, 9 * volt + 1, 18 * volt, 27 * volt, 27 * volt + 1]
  expect voltages.map(voltage => current_at(chains, voltage)) == [10_000, 7000, 7000, 4000, 0]
}
