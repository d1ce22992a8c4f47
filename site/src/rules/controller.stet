// What a wiring could put on a controller. Shade moves, so this goes by the labels alone: the
// open-circuit voltage and the short-circuit current, in full sun.
import ./panel { Panel }
import ./settings { Limit, Settings }
import ./wiring { Wiring }

// A cold panel makes a higher voltage than its label says.
pub const cold_margin_percent = 10

// For separate controllers, these are the worst that any one of them could get.
pub data Peak { millivolts: Int, milliamps: Int }

fn cold_millivolts(panel: Panel) -> Int {
  panel.rating.open_volts.units * 10 * (100 + cold_margin_percent) / 100
}

fn short_milliamps(panel: Panel) -> Int { panel.rating.short_amps.units * 10 }

pub fn peak(wiring: Wiring, panels: [Panel]) -> Peak {
  (voltages, currents) = (panels.map(cold_millivolts), panels.map(short_milliamps))
  Peak {
    millivolts: if wiring == :series { voltages.sum() } else { voltages.max() else 0 },
    milliamps: if wiring == :parallel { currents.sum() } else { currents.max() else 0 },
  }
}

pub fn Peak.is_over_voltage(self, settings: Settings) -> Bool {
  @millivolts > settings.max_volts.units * 100
}

pub fn Peak.is_over_current(self, settings: Settings) -> Bool {
  @milliamps > settings.max_amps.units * 100
}

// The harm to avoid, read straight off the labels. They're in hundredths, and the limits in tenths.
pub spec fn overloads(wiring: Wiring, panels: [Panel], settings: Settings) -> Bool {
  (max_volts, max_amps) = (settings.max_volts.units * 10, settings.max_amps.units * 10)
  panels.any(panel => panel.rating.open_volts.units > max_volts)
    or panels.any(panel => panel.rating.short_amps.units > max_amps)
    or (wiring == :series and panels.sum(panel => panel.rating.open_volts.units) > max_volts)
    or (wiring == :parallel and panels.sum(panel => panel.rating.short_amps.units) > max_amps)
}

// One panel by itself is within the limits, with a tenth more voltage for the cold.
pub spec fn fits_alone(panel: Panel, settings: Settings) -> Bool {
  panel.rating.open_volts.units * 11 <= settings.max_volts.units * 100
    and panel.rating.short_amps.units <= settings.max_amps.units * 10
}

// The rule: each panel fits, and so do the voltages in series or the currents in parallel.
pub spec fn is_within_limits(wiring: Wiring, panels: [Panel], settings: Settings) -> Bool {
  open_volts = panels.sum(panel => panel.rating.open_volts.units)
  short_amps = panels.sum(panel => panel.rating.short_amps.units)
  panels.all(panel => fits_alone(panel, settings))
    and (wiring != :series or open_volts * 11 <= settings.max_volts.units * 100)
    and (wiring != :parallel or short_amps <= settings.max_amps.units * 10)
}

pub fn can_take(wiring: Wiring, panels: [Panel], settings: Settings) -> Bool {
  claim result == is_within_limits(wiring, panels, settings)
  claim if result { not overloads(wiring, panels, settings) }

  worst = peak(wiring, panels)
  not worst.is_over_voltage(settings) and not worst.is_over_current(settings)
}

// A peak, in thousandths of the unit, and the limit that it's over.
pub data Excess { peak: Int, limit: Limit, unit: Literal }

// What a wiring's card and its warning say is too high. The voltage comes first.
pub fn excesses(wiring: Wiring, panels: [Panel], settings: Settings) -> List<Excess> {
  claim result.is_empty() == is_within_limits(wiring, panels, settings)
  claim if overloads(wiring, panels, settings) { not result.is_empty() }
  claim every excess in result { excess.peak > excess.limit.units * 100 }

  worst = peak(wiring, panels)
  var over = List<Excess>()
  if worst.is_over_voltage(settings) {
    over.push(Excess { peak: worst.millivolts, limit: settings.max_volts, unit: "V" })
  }

  if worst.is_over_current(settings) {
    over.push(Excess { peak: worst.milliamps, limit: settings.max_amps, unit: "A" })
  }

  over
}
