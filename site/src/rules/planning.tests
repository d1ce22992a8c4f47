import ./panel { Panel }

// One panel of 18 V and 10 A. Its chains are rows 0 and 1, and rows 2 and 3.
pub fn one_panel() -> Plan {
  var plan = Plan {}
  expect plan.layout.add(Panel(:standard, 0, 0))
  plan
}

fn noon_watts(plan: Plan) -> Int { to_watts(plan.power(:series, :noon)) }

test "an unshaded panel gives its rated power for the day's hours of full sun" {
  var plan = one_panel()
  expect Time.all.map(time => to_watts(plan.power(:series, time))) == [90, 180, 90]
  plan.settings.sun_hours = 3.5
  expect plan.watt_hours(:series) == 630
}

test "the darkest cell limits its chain, however many others are shaded" {
  var plan = one_panel()
  plan.paint(:noon, roof.line(Square { x: 0, y: 2 }, Square { x: 8, y: 2 }), :light)
  plan.paint(:noon, [Square { x: 4, y: 3 }], :medium)
  expect plan.chains(:noon)[0].map(lit => lit.limit) == [10_000, 4000]
  expect plan.chains(:morning)[0].map(lit => lit.limit) == [5000, 5000]
}

test "a stripe across the chains costs far more than a longer one along them" {
  var across = one_panel(), along = one_panel()
  across.paint(:noon, roof.line(Square { x: 4, y: 0 }, Square { x: 4, y: 17 }), :deep)
  along.paint(:noon, roof.line(Square { x: 0, y: 1 }, Square { x: 27, y: 1 }), :deep)
  expect (across.shaded_cell_count(:noon), noon_watts(across)) == (4, 18)
  expect (along.shaded_cell_count(:noon), noon_watts(along)) == (9, 90)
  expect across.watt_hours(:series) == 495  // That's 90 + 18 + 90 W, for 2.5 hours each.
  expect noon_watts(across.unshaded()) == 180
}

test "each panel's chains come in the layout's order, under their own time's shade" {
  var plan = one_panel()
  expect plan.layout.add(Panel(:large, 10, 0, is_turned: true))
  plan.paint(:morning, [Square { x: 8, y: 1 }], :light)
  plan.paint(:noon, [Square { x: 13, y: 9 }], :medium)
  plan.paint(:afternoon, [Square { x: 14, y: 0 }], :deep)
  expect Time.all.map(time => plan.chains(time).map(chains => chains.map(lit => lit.limit))) == [
    [[3500, 5000], [5000, 5000, 5000]],
    [[10_000, 10_000], [10_000, 4000, 10_000]],
    [[5000, 5000], [5000, 5000, 500]],
  ]
}

// It's written by hand, so a change to the format can't go unnoticed by changing both ways at once.
fn saved_text() -> Text {
  label = `{"volts":20.50,"amps":9.25,"open_volts":24.00,"short_amps":9.75}`
  first = `{"model":"wide","rating":` + label + `,"x":2,"y":1,"is_turned":true}`
  second = `{"model":"compact","rating":` + label + `,"x":8,"y":1,"is_turned":false}`
  shadows = ["-", ".+", "..#"].map(marks => marks.pad_end(504, fill: '.')).join(`","`)
  settings = `{"fridge_watt_hours":900,"sun_hours":4.5,"max_volts":75.0,"max_amps":15.0}`
  `{"layout":{"panels":[`
    + first
    + ","
    + second
    + `]},"shadows":["`
    + shadows
    + `"],"settings":`
    + settings
    + "}"
}

// The same plan, once its hours had two decimals.
fn saved_later() -> Text {
  saved_text().replace(`"settings":{`, `"settings":{"stet_version":2,`).replace(`:4.5,`, `:4.50,`)
}

// The same plan, now that it has a charge current.
fn saved_today() -> Text { saved_later().replace(`:15.0}`, `:15.0,"charge_amps":50.0}`) }

test "a saved plan means what it always has" {
  plan = json.decode<Plan>(saved_text())
  expect json.encode(plan) == saved_today()
  expect json.decode<Plan>(saved_later()) == plan and json.decode<Plan>(saved_today()) == plan
  expect plan.settings.battery is none
  expect Time.all.map(time => plan.shadows_at(time).at(Square { x: Int(time), y: 0 }))
    == [:light, :medium, :deep]
  expect plan.shadows_at(:morning).at(Square { x: 0, y: 0 }) == :light
  expect plan.watt_hours(:separate) == 1707  // That's twice 20.5 V by 9.25 A, for 4.5 hours.
}

test "a saved battery and charge current read back, unless they break a rule" {
  (name, volts) = each(("twelve", 12), ("twenty_four", 24), ("forty_eight", 48))
  text = saved_today().replace(`"charge_amps":50.0`, `"battery":"` + name + `","charge_amps":7.5`)
  plan = json.decode<Plan>(text)
  expect plan.settings.battery?.volts == volts and plan.settings.charge_amps == 7.5
  expect json.encode(plan) == text
  expect json.try_decode<Plan>(text.replace(":7.5", ":0")) is none
  expect json.try_decode<Plan>(text.replace(name, "six")) is none
}

test "any hours that were saved with one decimal give the same energy" {
  tenths = each(1..=120)
  plan = json.decode<Plan>(saved_text().replace(`:4.5,`, ":{tenths / 10}.{tenths % 10},"))
  expect plan.settings.sun_hours.units == 10 * tenths

  // The three times give 758.5 W in all, for half of the hours each.
  expect plan.watt_hours(:separate) == (7585 * tenths + 100) / 200
}

test "a saved plan that breaks a rule is refused" {
  (good, bad) = each(
    (`"x":8`, `"x":7`),
    (`"x":8`, `"x":21`),
    (`"y":1,`, `"y":11,`),
    (`"open_volts":24.00`, `"open_volts":20.49`),
    (`"short_amps":9.75`, `"short_amps":9.24`),
    (`"volts":20.50`, `"volts":0.09`),
    (`"fridge_watt_hours":900`, `"fridge_watt_hours":0`),
    (`"sun_hours":4.5`, `"sun_hours":12.1`),
    (`"max_amps":15.0`, `"max_amps":0`),
    ("..#", "..##"),
  )
  for text in [saved_text(), saved_later(), saved_today()] {
    expect json.try_decode<Plan>(text.replace(good, bad)) is none
  }
}
