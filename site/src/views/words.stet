// How figures and choices are written.
import ../rules/chain { volt }
import ../rules/controller { Excess }
import ../rules/panel { Hundredths }
import ../rules/planning { to_watts }
import ../rules/settings { Tenths }
import ../rules/shading { Time }
import ../rules/wiring { Wiring }

pub fn watts(power: Int) -> Text { "{to_watts(power).with_commas()} W" }

pub fn energy(watt_hours: Int) -> Text { "{watt_hours.with_commas()} Wh" }

pub fn volts(voltage: Int) -> Text { in_tenths((voltage * 10 + volt / 2) / volt, "V") }

// A voltage that's just short of the least has another decimal, so that it never looks like enough.
pub fn volts_against(voltage: Int, least: Int) -> Text {
  if voltage >= least or volts(voltage) != volts(least) { return volts(voltage) }
  "{Hundredths.units(voltage * 100 / volt)} V"
}

pub fn amps(milliamps: Int) -> Text { in_tenths((milliamps + 50) / 100, "A") }

// Rounds up to a tenth, so that a peak that's over a limit never looks as if it's within it.
pub fn at_most(thousandths: Int, unit: Str) -> Text { in_tenths(thousandths.ceil_div(100), unit) }

pub fn peak(excess: Excess) -> Text { at_most(excess.peak, excess.unit) }

pub fn limit(excess: Excess) -> Text { setting(excess.limit, excess.unit) }

pub fn setting(number: Tenths, unit: Str) -> Text { in_tenths(number.units, unit) }

fn in_tenths(tenths: Int, unit: Str) -> Text {
  if tenths % 10 == 0 { "{tenths / 10} {unit}" } else { "{tenths / 10}.{tenths % 10} {unit}" }
}

pub table when(time: Time) -> Str {
  :morning   => "in the morning"
  :noon      => "at noon"
  :afternoon => "in the afternoon"
}

pub table how(wiring: Wiring) -> Str {
  :series   => "in series"
  :parallel => "in parallel"
  :separate => "on separate controllers"
}
