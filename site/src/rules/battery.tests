test "amp-hours round to the nearest, and a half goes up" {
  expect [0, 1349, 1350].map(energy => Battery.twelve.amp_hours(energy)) == [0, 112, 113]
  expect Battery.all.map(battery => battery.amp_hours(2025)) == [169, 84, 42]
}
