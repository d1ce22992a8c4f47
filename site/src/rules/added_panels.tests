import ./planning { one_panel }

test "an added panel has no shade, while the one that it copies keeps its own" {
  var plan = one_panel()
  for time in Time.all { plan.paint(time, roof.whole.squares(), :light) }
  expect Wiring.all.map(wiring => watt_hours_with(plan, [], wiring)) == [630, 630, 630]
  expect Wiring.all.map(wiring => watt_hours_with(plan, plan.layout.panels, wiring))
    == [1260, 1530, 1530]
}

test "added panels count toward the least voltage, and are trimmed with the rest" {
  var plan = one_panel()
  added = List.filled(2, Panel(:standard, 0, 0))
  plan.settings.battery = :twenty_four
  expect Wiring.all.map(wiring => watt_hours_with(plan, added, wiring)) == [2700, 0, 2700]
  plan.settings.battery = :twelve
  plan.settings.charge_amps = 15
  expect Wiring.all.map(wiring => watt_hours_with(plan, added, wiring)) == [1350, 1350, 2700]
}
