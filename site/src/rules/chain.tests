fn nine_volt_chains(limits: [Milli]) -> List<Chain> {
  limits.map(limit => Chain { millivolts: 9000, limit })
}

test "a slightly shaded chain holds its neighbor back, and a dark one is bypassed" {
  // 7 A at 18 V beats 10 A at 9 V, but 4 A at 18 V doesn't.
  expect best_current(nine_volt_chains([10_000, 7000])) == 7000
  expect best_current(nine_volt_chains([10_000, 4000])) == 10_000
  expect best_current([]) == 0
}

test "a higher voltage needs more chains, so the darker ones set the current" {
  chains = nine_volt_chains([4000, 10_000, 7000])
  expect [9000, 9001, 18_000, 27_000, 27_001].map(millivolts => current_at(chains, millivolts))
    == [10_000, 7000, 7000, 4000, 0]
}
