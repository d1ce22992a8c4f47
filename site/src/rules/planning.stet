// All that the skipper tells the page, and the power and energy that follow from it.
import json { Json }
import ./chain { Chain, carried_voltage, most_power, volt, watt }
import ./charging { delivered, passed_on, trimmed }
import ./layout { Layout }
import ./roof { Square }
import ./settings { Settings }
import ./shading { Shade, Shadows, Time }
import ./wiring { Output, Wiring, are_lit, lit_panels_give_power, series_voltage }

part proofs/planning

pub data Plan {
  layout: Layout = Layout(),
  shadows: [Shadows; 3] = [Shadows(), Shadows(), Shadows()],
  settings: Settings = Settings {},
}

pub Plan is Json { is_saved = true }

pub fn Plan.shadows_at(self, time: Time) -> read Shadows { @shadows[Int(time)] }

// The two plans are the same, except perhaps in their shade at this time.
pub spec fn Plan.differs_only_at(self, time: Time, other: Plan) -> Bool {
  @layout == other.layout
    and @settings == other.settings
    and every kept: Time { kept == time or @shadows_at(kept) == other.shadows_at(kept) }
}

pub fn Plan.paint(edit self, time: Time, squares: [Square], shade: Shade) {
  claim @shadows_at(time).is_painted((old self).shadows_at(time), squares, shade)
  claim @differs_only_at(time, old self)

  @shadows[Int(time)].paint(squares, shade)
}

// Each panel's chains, as they're lit at this time.
pub fn Plan.chains(self, time: Time) -> List<List<Chain>> {
  // Each chain of each panel is there once, under this time's shade and no other's.
  claim result.size == @layout.panels.size
  claim every i, panel in @layout.panels { result[i].size == panel.model.chain_count }
  claim every i, panel in @layout.panels {
    every index, lit in result[i] { panel.is_modeled_by(index, lit, @shadows[Int(time)], time) }
  }

  claim are_lit(result)

  // A panel's chains add up to its label's voltage, which is in hundredths.
  claim every i, panel in @layout.panels {
    result[i].sum(lit => lit.voltage) * 100 == panel.rating.volts.units * volt
  }

  @layout.panels.map(panel => panel.lit_chains(@shadows_at(time), time))
}

// There are panels, but wired this way they can't reach the battery's least voltage. Even a dark
// chain makes its voltage, so this goes by the labels.
pub fn Plan.is_too_low(self, wiring: Wiring) -> Bool {
  claim if result { @settings.battery is not none and wiring != :separate }
  claim every time: Time {
    result
      == (not @layout.panels.is_empty()
        and not wiring.reaches(@chains(time), @settings.least_voltage()))
  }

  battery = @settings.battery else return false
  if @layout.panels.is_empty() { return false }
  needed = battery.least_volts * 100
  prove every time: Time { @labels_give_the_voltages(time) } by {
    voltages_are_the_labels(self, time)
  }

  match wiring {
    :series => @layout.panels.sum(panel => panel.rating.volts.units) < needed
    :parallel => @layout.panels.all(panel => panel.rating.volts.units < needed)
    :separate => false
  }
}

pub fn Plan.outputs(self, wiring: Wiring, time: Time) -> List<Output> {
  wiring.run(@chains(time), @settings.least_voltage())
}

// The power that reaches the battery.
pub fn Plan.power(self, wiring: Wiring, time: Time) -> Int {
  spec outputs = @outputs(wiring, time)
  spec drawn = outputs.sum(output => output.voltage * output.milliamps)
  claim 0 <= result <= drawn
  claim (result == 0) == (@layout.panels.is_empty() or @is_too_low(wiring))
  claim if @settings.battery is none { result == drawn }
  claim result
    == if wiring == :separate {
      outputs.sum(output => trimmed(output.voltage * output.milliamps, @settings))
    } else {
      trimmed(drawn, @settings)
    }

  // The harms: more amps into the battery than its controllers can put out, and a charge from too
  // low a voltage.
  spec controllers = if wiring == :separate { @layout.panels.size } else { 1 }
  claim if @settings.battery is some(battery) {
    10 * result <= controllers * @settings.charge_amps.units * battery.volts * watt
  }

  claim if result > 0 {
    match wiring {
      :series => outputs.sum(output => output.voltage) >= @settings.least_voltage()
      :parallel => every output in outputs {
        output.milliamps == 0 or output.voltage >= @settings.least_voltage()
      }
      :separate => true
    }
  }

  proof each_is_trimmed(@settings, outputs)
  proof lit_panels_give_power(wiring, @chains(time), @settings.least_voltage())
  delivered(wiring, @chains(time), @settings)
}

pub proof fn no_time_beats_separate(plan: Plan, wiring: Wiring, time: Time) {
  claim plan.power(wiring, time) <= plan.power(:separate, time)

  trimmed_one_by_one(plan, time)
}

// The watt-hours in a day, from the power at each time. The sun's strengths at the three times add
// up to two full suns. So each time counts for half of the day's hours of full sun, and an unshaded
// panel gives its rated power for just those hours.
pub fn Plan.over_the_day(self, power_at: fn(Time) -> Int) -> Int {
  power = power_at(:morning) + power_at(:noon) + power_at(:afternoon)
  to_watts(power * @settings.sun_hours.units / (2 * 100))
}

pub fn Plan.watt_hours(self, wiring: Wiring) -> Int {
  // It's the nearest whole watt-hour. `exact` is 200 times the energy, as the hours are in
  // hundredths.
  spec exact = Time.all.sum(time => @power(wiring, time)) * @settings.sun_hours.units
  claim result >= 0 and -100 * watt < result * 200 * watt - exact <= 100 * watt
  claim if @is_too_low(wiring) { result == 0 }

  @over_the_day(time => @power(wiring, time))
}

// What separate controllers would pass on if they couldn't step the voltage up. Each one then has a
// string of one panel.
fn Plan.ordinary_power(self, time: Time) -> Int {
  claim 0 <= result <= @power(:separate, time)

  proof trimmed_one_by_one(self, time)
  least = @settings.least_voltage()
  @chains(time).sum(chains => passed_on(Wiring.series.power([chains], least), @settings))
}

pub fn Plan.ordinary_watt_hours(self) -> Int {
  spec exact = Time.all.sum(time => @ordinary_power(time)) * @settings.sun_hours.units
  claim result >= 0 and -100 * watt < result * 200 * watt - exact <= 100 * watt
  claim result <= @watt_hours(:separate)

  @over_the_day(time => @ordinary_power(time))
}

pub proof fn no_day_beats_separate(plan: Plan, wiring: Wiring) {
  claim plan.watt_hours(wiring) <= plan.watt_hours(:separate)

  no_time_beats_separate(plan, wiring, :morning)
  no_time_beats_separate(plan, wiring, :noon)
  no_time_beats_separate(plan, wiring, :afternoon)
}

// Rounds a power to watts, or a power times hours to watt-hours.
pub fn to_watts(power: Int) -> Int { (power + watt / 2) / watt }

pub fn Plan.unshaded(self) -> Plan {
  claim result.layout == @layout and result.settings == @settings
  claim every time: Time {
    every square: Square { result.shadows_at(time).at(square) == :clear }
  }

  Plan { layout: @layout, settings: @settings }
}

pub fn Plan.cell_count(self) -> Int { @layout.panels.sum(panel => panel.model.cell_count()) }

pub fn Plan.shaded_cell_count(self, time: Time) -> Int {
  shadows = @shadows_at(time)
  @layout.panels.sum(panel => panel.area().squares().count(cell => shadows.at(cell) != :clear))
}
