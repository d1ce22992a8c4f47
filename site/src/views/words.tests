import ../rules/chain { watt }

test "watts, volts and amps round to the nearest" {
  expect [watt / 2 - 1, watt / 2, 1234 * watt].map(watts) == ["0 W", "1 W", "1,234 W"]
  expect [9 * volt + volt / 20 - 1, 9 * volt + volt / 20].map(volts) == ["9 V", "9.1 V"]
  expect [3449, 3450, 9950].map(amps) == ["3.4 A", "3.5 A", "10 A"]
}

test "a voltage that's too low to charge never looks like enough" {
  least = 30 * volt
  expect [least - 31, least - 30, least - 1, least, least + 1].map(it => volts_against(it, least))
    == ["29.9 V", "29.95 V", "29.99 V", "30 V", "30 V"]
}

test "a peak never looks lower than it is" {
  expect [100_000, 100_001, 100_100].map(peak => at_most(peak, "V"))
    == ["100 V", "100.1 V", "100.1 V"]
}

expect Time.all.map(when) == ["in the morning", "at noon", "in the afternoon"]
expect Wiring.all.map(how) == ["in series", "in parallel", "on separate controllers"]
