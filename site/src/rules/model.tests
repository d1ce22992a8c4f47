// What reaches the battery, against a slow model that tries every set of working chains.
import ../samples { random_plan, random_plan_with_battery }
import ./advice
import ./chain { Chain, volt, watt }
import ./planning { Plan }
import ./settings { Tenths }
import ./shading { Time }
import ./wiring { Wiring }

// For each set of the chains, their voltage end to end and the current that all of them can carry.
fn ways(chains: [Chain]) -> List<(Int, Int)> {
  var found = List<(Int, Int)>()
  for chain in chains {
    joined =
      found.map(((voltage, milliamps)) => (voltage + chain.voltage, min(milliamps, chain.limit)))
    found.append(joined)
    found.push((chain.voltage, chain.limit))

    // Like chains give many sets the same figures, and one of each is enough.
    var seen = Set<(Int, Int)>()
    found.retain(way => seen.add(way))
  }

  found
}

fn in_series(chains: [Chain], least: Int) -> Int {
  ways(chains).filter(way => way.0 >= least).map(way => way.0 * way.1).max() else 0
}

fn in_parallel(panels: [List<Chain>], least: Int) -> Int {
  var most = 0
  for (voltage, _) in panels.flat_map(chains => ways(chains)) {
    milliamps = panels.sum(
      chains => ways(chains).filter(way => way.0 >= voltage).map(way => way.1).max() else 0
    )
    if voltage >= least { most = max(most, voltage * milliamps) }
  }

  most
}

// What's passed on in series, in parallel, by separate controllers and by ordinary ones.
fn powers(panels: [List<Chain>], least: Int, most: Int) -> List<Int> {
  [
    min(most, in_series(panels.flat_map(chains => chains), least)),
    min(most, in_parallel(panels, least)),
    panels.sum(chains => min(most, in_series(chains, 0))),
    panels.sum(chains => min(most, in_series(chains, least))),
  ]
}

test "with a battery, every total and the recommendation are the slow model's" (seed: u32) {
  plan = random_plan_with_battery(seed)
  (volts, least_volts) = [(12, 15), (24, 30), (48, 60)][seed % 3]
  most = plan.settings.charge_amps.units * volts * watt / 10
  by_time = Time.all.map(time => powers(plan.chains(time), least_volts * volt, most))
  for i, time in Time.all {
    expect Wiring.all.map(wiring => plan.power(wiring, time)) == by_time[i][..3]
  }

  days = List.filled_by(4, column => {
    (by_time.sum(row => row[column]) * plan.settings.sun_hours.units + 100 * watt) / (200 * watt)
  })

  expect Wiring.all.map(wiring => plan.watt_hours(wiring)) == days[..3]
  expect advice.without_stepping_up(plan) == if days[3] < days[2] { some(days[3]) } else { none }
  expect Wiring.all.map(wiring => plan.is_too_low(wiring)) == days[..3].map(day => day == 0)

  usable = Wiring.all.filter(wiring => advice.is_allowed(plan, wiring) and days[Int(wiring)] > 0)
  expect advice.best(plan) == usable.sorted_by(wiring => -days[Int(wiring)]).first()
}

// Each wiring's day, with this many unshaded copies of the last panel.
fn days_with(plan: Plan, count: Int) -> List<Int> {
  last = plan.layout.panels[plan.layout.panels.size - 1]
  (least, most) = match plan.settings.battery {
    none => (0, Int.max_value())
    some(it) => (it.volts * volt * 5 / 4, plan.settings.charge_amps.units * it.volts * watt / 10)
  }

  by_time = Time.all.map(time => {
    sunlit = Chain {
      voltage: last.rating.volts.units * volt / 100 / last.model.chain_count,
      limit: last.rating.amps.units * if time == :noon { 10 } else { 5 },
    }

    added = List.filled(count, List.filled(last.model.chain_count, sunlit))
    powers(plan.chains(time) + added, least, most)
  })

  List.filled_by(3, column => {
    (by_time.sum(row => row[column]) * plan.settings.sun_hours.units + 100 * watt) / (200 * watt)
  })
}

// The labels are in hundredths, and the limits in tenths.
fn is_safe_with(plan: Plan, count: Int, wiring: Wiring) -> Bool {
  own = plan.layout.panels.map(panel => panel.rating)
  labels = own + List.filled(count, own[own.size - 1])
  (volts, amps) = (labels.map(it => it.open_volts.units), labels.map(it => it.short_amps.units))
  (if wiring == :series { [volts.sum()] } else { volts }).all(
    it => it * 11 <= plan.settings.max_volts.units * 100
  )
    and (if wiring == :parallel { [amps.sum()] } else { amps }).all(
      it => it <= plan.settings.max_amps.units * 10
    )
}

test "the panels to add are the slow model's, on both sides of each number" (
  seed: u32,
  has_battery: Bool,
) {
  var plan = if has_battery { random_plan_with_battery(seed) } else { random_plan(seed) }

  // The samples' own limits would seldom leave room for more panels.
  plan.settings.max_volts = Tenths.units(2 * plan.settings.max_volts.units)
  plan.settings.max_amps = Tenths.units(2 * plan.settings.max_amps.units)

  days = List.filled_by(4, count => days_with(plan, count))
  for column, wiring in Wiring.all {
    for need in days.flat_map(row => [max(1, row[column]), row[column] + 1]) {
      plan.settings.fridge_watt_hours = need
      expected = [1, 2, 3].first_where(count => {
        days[count - 1][column] < need <= days[count][column] and is_safe_with(plan, count, wiring)
      })

      expect advice.panels_to_add(plan, wiring) == expected
    }
  }
}
