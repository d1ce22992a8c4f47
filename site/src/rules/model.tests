// What reaches the battery, against a slow model that tries every set of working chains.
import ../samples { random_plan_with_battery }
import ./advice
import ./chain { Chain, volt, watt }
import ./shading { Time }
import ./wiring { Wiring }

// For each set of the chains, their voltage end to end and the current that all of them can carry.
fn ways(chains: [Chain]) -> List<(Int, Int)> {
  var found = List<(Int, Int)>()
  for chain in chains {
    joined =
      found.map(((voltage, milliamps)) => (voltage + chain.voltage, min(milliamps, chain.limit)))
    found.append(joined)
    found.push((chain.voltage, chain.limit))
  }

  found
}

fn in_series(chains: [Chain], least: Int) -> Int {
  ways(chains).filter(way => way.0 >= least).map(way => way.0 * way.1).max() else 0
}

fn in_parallel(panels: [List<Chain>], least: Int) -> Int {
  var most = 0
  for (voltage, _) in panels.flat_map(chains => ways(chains)) {
    milliamps = panels.sum(
      chains => ways(chains).filter(way => way.0 >= voltage).map(way => way.1).max() else 0
    )
    if voltage >= least { most = max(most, voltage * milliamps) }
  }

  most
}

// What's passed on in series, in parallel, by separate controllers and by ordinary ones.
fn powers(panels: [List<Chain>], least: Int, most: Int) -> List<Int> {
  [
    min(most, in_series(panels.flat_map(chains => chains), least)),
    min(most, in_parallel(panels, least)),
    panels.sum(chains => min(most, in_series(chains, 0))),
    panels.sum(chains => min(most, in_series(chains, least))),
  ]
}

test "with a battery, every total and the recommendation are the slow model's" (seed: u32) {
  plan = random_plan_with_battery(seed)
  (volts, least_volts) = [(12, 15), (24, 30), (48, 60)][seed % 3]
  most = plan.settings.charge_amps.units * volts * watt / 10
  by_time = Time.all.map(time => powers(plan.chains(time), least_volts * volt, most))
  for i, time in Time.all {
    expect Wiring.all.map(wiring => plan.power(wiring, time)) == by_time[i][..3]
  }

  days = List.filled_by(4, column => {
    (by_time.sum(row => row[column]) * plan.settings.sun_hours.units + 100 * watt) / (200 * watt)
  })

  expect Wiring.all.map(wiring => plan.watt_hours(wiring)) == days[..3]
  expect advice.without_stepping_up(plan) == if days[3] < days[2] { some(days[3]) } else { none }
  expect Wiring.all.map(wiring => plan.is_too_low(wiring)) == days[..3].map(day => day == 0)

  usable = Wiring.all.filter(wiring => advice.is_allowed(plan, wiring) and days[Int(wiring)] > 0)
  expect advice.best(plan) == usable.sorted_by(wiring => -days[Int(wiring)]).first()
}
