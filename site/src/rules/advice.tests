import ../samples { random_plan }
import ./panel { Panel, Rating }
import ./roof { Square }
import ./settings { Settings }
import ./shading { Time }

fn three_panels() -> Plan {
  var plan = Plan {}
  for y in [0, 5, 10] { expect plan.layout.add(Panel(:standard, 0, y)) }
  plan
}

// At noon, one panel has a dark chain and another a dim one. That leaves 360 W in series, 324 W in
// parallel and 396 W separately. The morning and the afternoon give 270 W each.
fn shaded() -> Plan {
  var plan = three_panels()
  plan.paint(:noon, [Square { x: 0, y: 0 }], :deep)
  plan.paint(:noon, [Square { x: 0, y: 5 }], :light)
  plan
}

test "the most energy wins, and a tie goes to the simplest wiring" {
  expect Wiring.all.map(wiring => shaded().watt_hours(wiring)) == [2250, 2160, 2340]
  expect best(shaded()) == :separate
  expect best(three_panels()) == :series
}

test "tighter limits rule out one wiring after another" {
  var plan = three_panels()
  plan.settings.max_volts = 70
  expect best(plan) == :parallel
  plan.settings.max_amps = 30
  expect best(plan) == :separate and enough_on_one_controller(plan) is none
  plan.settings.max_amps = 10
  expect best(plan) is none
}

test "one controller is enough only if it covers all of the fridge's use" {
  var plan = shaded()
  plan.settings.fridge_watt_hours = 2250
  expect enough_on_one_controller(plan) == :series and percent_covered(plan, :series) == 100
  plan.settings.fridge_watt_hours = 2251
  expect enough_on_one_controller(plan) is none and percent_covered(plan, :series) == 99
}

test "one controller is suggested only beside separate ones" {
  expect suggested_beside(shaded(), :separate) == :series
  expect enough_on_one_controller(three_panels()) == :series
  expect suggested_beside(three_panels(), :series) is none
}

expect best(Plan {}) is none

test "when both would do on one controller, the one with more energy is suggested" {
  var plan = three_panels()
  plan.settings.fridge_watt_hours = 1000
  expect enough_on_one_controller(plan) == :series

  // A whole panel that's dim holds the others back only in series.
  plan.paint(:noon, [Square { x: 0, y: 0 }, Square { x: 0, y: 2 }], :light)
  expect enough_on_one_controller(plan) == :parallel and best(plan) == :parallel
  plan.settings.max_amps = 30
  expect enough_on_one_controller(plan) == :series and best(plan) == :separate
}

test "a wiring that can't reach the least voltage doesn't even win a tie at 0 Wh" {
  var plan = Plan {}
  rating = Rating { volts: 0.1, amps: 0.1, open_volts: 0.1, short_amps: 0.1 }
  expect plan.layout.add(Panel { ..Panel(:standard, 0, 0), rating })
  expect plan.watt_hours(:separate) == 0 and best(plan) == :series
  plan.settings.battery = :twelve
  expect best(plan) == :separate and enough_on_one_controller(plan) is none
}

test "stepping up matters only if it gains a whole watt-hour" {
  var plan = Plan { settings: Settings { battery: :twelve, sun_hours: 1 } }
  rating = Rating { volts: 4, amps: 0.1, open_volts: 5, short_amps: 0.2 }
  expect plan.layout.add(Panel(:standard, 0, 0))
    and plan.layout.add(Panel { ..Panel(:standard, 0, 5), rating })
  expect plan.watt_hours(:separate) == 180 and without_stepping_up(plan) is none
  plan.settings.sun_hours = 2
  expect plan.watt_hours(:separate) == 361 and without_stepping_up(plan) == 360
}

fn to_add(plan: Plan) -> List<Int?> { Wiring.all.map(wiring => panels_to_add(plan, wiring)) }

expect to_add(Plan {}) == [none, none, none]

test "the fewest panels are named, up to three, and none once the fridge is covered" {
  (need, count) = each(
    (2700, none),
    (2701, some(1)),
    (3600, some(1)),
    (3601, some(2)),
    (5400, some(3)),
    (5401, none),
  )
  var plan = three_panels()
  plan.settings = Settings { fridge_watt_hours: need, max_volts: 200, max_amps: 100 }
  expect to_add(plan) == [count, count, count]
}

test "more panels may bring a wiring up to a limit, but not past it" {
  // Five panels make 121 V in series, or 52.5 A in parallel.
  var plan = three_panels()
  plan.settings = Settings { fridge_watt_hours: 4500, max_volts: 121, max_amps: 52.5 }
  expect to_add(plan) == [2, 2, 2]
  plan.settings.max_volts = 120.9
  expect to_add(plan) == [none, 2, 2]
  plan.settings.max_amps = 52.4
  expect to_add(plan) == [none, none, 2]
  plan.settings.max_amps = 10.4
  expect to_add(plan) == [none, none, none]
}

test "no panels are named while an earlier one is over a limit" {
  var plan = Plan { settings: Settings { fridge_watt_hours: 2500, max_volts: 30 } }
  expect plan.layout.add(Panel(:large, 0, 0)) and plan.layout.add(Panel(:compact, 0, 7))
  expect to_add(plan) == [none, none, none]
  plan.settings.max_volts = 40.7
  expect to_add(plan) == [none, 2, 1]
}

// The sum of a boat's nine powers, its day for each wiring, and the two recommendations.
fn figures(plan: Plan) -> Text {
  powers = Wiring.all.flat_map(wiring => Time.all.map(time => plan.power(wiring, time)))
  days = Wiring.all.map(wiring => "{plan.watt_hours(wiring)}")
  chosen = [best(plan), enough_on_one_controller(plan)].map(wiring => wiring?.name else "none")
  "{powers.sum()} {days.join(" ")} {chosen.join(" ")}"
}

test "with no battery, each figure is what it was before the page had batteries" {
  expect List.filled_by(8, seed => figures(random_plan(u32(seed)))) == [
    "1551403257 2303 2431 3010 none none",
    "1569852594 1776 2139 2731 separate none",
    "1953896064 2621 3000 3985 separate parallel",
    "1163451228 1620 1721 2049 separate parallel",
    "1183346310 2106 2005 2437 separate series",
    "1681112730 2278 2309 2978 separate parallel",
    "1329649200 2322 2322 2836 separate series",
    "1625414862 1560 1822 2185 separate parallel",
  ]
}
