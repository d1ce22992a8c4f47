// Boats with unlike panels, odd labels and every shade, for reading back all that the page draws.
// The rules that work out their figures are proved, so those tests take the figures from there.
import random
import test_tabs { BrowserTab, css }
import ./helpers { open_plan }
import ./rules/battery { Battery }
import ./rules/explain { PanelReport, State }
import ./rules/panel { Hundredths, Model, Panel, Rating, Reading, usual_rating }
import ./rules/planning { Plan }
import ./rules/roof { Square }
import ./rules/settings { Settings, Tenths }
import ./rules/shading { Shade, Time }
import ./rules/wiring { Wiring }

pub fn random_plan(seed: u32) -> Plan {
  var dice = random.new(seed)
  var plan = Plan {
    settings: Settings {
      fridge_watt_hours: 500 + dice.below(1500),
      sun_hours: Hundredths.units(300 + dice.below(400)),
      max_volts: Tenths.units(300 + dice.below(1200)),
      max_amps: Tenths.units(100 + dice.below(400)),
    },
  }

  for _ in 0..3 + dice.below(2) {
    (volts, amps) = (1200 + dice.below(2400), 500 + dice.below(700))
    rating = Rating {
      volts: Hundredths.units(volts),
      amps: Hundredths.units(amps),
      open_volts: Hundredths.units(volts + dice.below(600)),
      short_amps: Hundredths.units(amps + dice.below(100)),
    }

    (model, is_turned) = (Model.all[dice.below(4)], dice.below(2) == 0)
    wanted = Panel { model, rating, x: dice.below(28), y: dice.below(18), is_turned }
    if plan.layout.nearest_fit(wanted) is some(fit) { expect plan.layout.add(fit) }
  }

  for time in Time.all {
    for shade in [Shade.light, :medium, :deep] {
      from = Square { x: dice.below(28), y: dice.below(18) }
      plan.paint(time, roof.line(from, Square { x: dice.below(28), y: dice.below(18) }), shade)
    }
  }

  plan
}

// The same boat with one of the batteries, and a charge current from 1 to 40 A.
pub fn random_plan_with_battery(seed: u32) -> Plan {
  var plan = random_plan(seed)
  var dice = random.new(seed)
  plan.settings.battery = Battery.all[seed % 3]
  plan.settings.charge_amps = Tenths.units(10 + dice.below(391))
  plan
}

// A label with the same figure in all four places.
pub fn label_of(figure: Reading) -> Rating {
  Rating { volts: figure, amps: figure, open_volts: figure, short_amps: figure }
}

// As many panels of one model as the roof has room for, all with this label. Fourteen compact ones
// fit.
pub fn full_roof(model: Model, rating: Rating, settings: Settings) -> Plan {
  var plan = Plan { settings }
  while plan.layout.place_for(model) is some(found) {
    expect plan.layout.add(Panel { ..found, rating })
  }

  plan
}

// The longest sentence: all but the last of a full roof are named, in the verdict and on the card.
pub fn crowded_roof(battery: Battery?) -> Plan {
  usual = usual_rating(:compact)
  var plan = full_roof(:compact, usual, Settings { max_amps: 200, battery, charge_amps: 200 })
  rating = Rating { ..usual, volts: 20, open_volts: 24 }
  expect plan.layout.replace(13, Panel { ..plan.layout.panels[13], rating })
  plan
}

pub data Sample { plan: Plan, wiring: Wiring, time: Time }

// There's one for each wiring at each time of day.
pub const sample_count = 9

pub fn Sample.new(number: Int) -> Sample {
  Sample {
    plan: random_plan(u32(10 + number)),
    wiring: Wiring.all[number / 3],
    time: Time.all[number % 3],
  }
}

pub fn Sample.reports(self) -> List<PanelReport> { explain.panel_reports(@plan, @wiring, @time) }

pub fn Sample.open(self) -> BrowserTab {
  tab = open_plan(@plan)
  tab.click(@time.label)
  tab.click(css(".wiring-{@wiring.name}"))
  tab
}

test "the samples have a chain in every state, and panels of every model both ways round" {
  reports = List.filled_by(sample_count, n => Sample(n)).flat_map(sample => sample.reports())
  marks = reports.flat_map(report => report.chains)
  for state in State.all { expect marks.any(mark => mark.state == state) }
  expect Set.of(reports.map(it => (it.panel.model, it.panel.is_turned))).size == 8
}
