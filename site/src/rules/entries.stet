// The settings that the skipper types.
import unicode
import ./panel { Hundredths }
import ./settings { ChargeCurrent, Limit, Settings, SunHours, Tenths, WattHours }

// What one field says.
pub type Entry =
  | fridge(WattHours)
  | sun(SunHours)
  | max_volts(Limit)
  | max_amps(Limit)
  | charge_amps(ChargeCurrent)

const limit_rule = "A limit is from 0.1 to 9999, with at most one decimal."

// One field. `rule` is what it says about an entry that can't be used.
pub table Quantity | label: Str                     | unit: Str | decimals: Int | rule: Str {
  fridge           | "Fridge uses"                  | "Wh/day"  | 0             | "The fridge's use is a whole number from 1 to 99999."
  sun              | "Full sun"                     | "h/day"   | 2             | "Full sun is from 0.1 to 12 hours, with at most two decimals."
  max_volts        | "Controller max input voltage" | "V"       | 1             | limit_rule
  max_amps         | "Controller max input current" | "A"       | 1             | limit_rule
  charge_amps      | "Charge current"               | "A"       | 1             | "The charge current is from 0.1 to 9999, with at most one decimal."
}

pub fn Quantity.entry_in(self, settings: Settings) -> Entry {
  match self {
    :fridge => :fridge(settings.fridge_watt_hours)
    :sun => :sun(settings.sun_hours)
    :max_volts => :max_volts(settings.max_volts)
    :max_amps => :max_amps(settings.max_amps)
    :charge_amps => :charge_amps(settings.charge_amps)
  }
}

pub fn Entry.apply(self, edit settings: Settings) {
  match self {
    :fridge(watt_hours) => settings.fridge_watt_hours = watt_hours
    :sun(hours) => settings.sun_hours = hours
    :max_volts(volts) => settings.max_volts = volts
    :max_amps(amps) => settings.max_amps = amps
    :charge_amps(amps) => settings.charge_amps = amps
  }
}

pub fn written(entry: Entry) -> Text {
  match entry {
    :fridge(watt_hours) => "{watt_hours}"
    :sun(hours) => "{hours}"
    :max_volts(limit) | :max_amps(limit) => "{limit}"
    :charge_amps(amps) => "{amps}"
  }
}

// A limit or the charge current may have its own unit after the number, in either case.
pub fn Quantity.takes_unit(self) -> Bool { self is :max_volts | :max_amps | :charge_amps }

// It's none if the text can't be used.
pub fn Quantity.read(self, typed: Str, has_decimal_comma: Bool) -> Entry? {
  text = unicode.trim(typed).upper_ascii()
  bare = if @takes_unit() { text.strip_suffix(@unit) else text } else { text }
  number = respelled(unicode.trim(bare), has_decimal_comma)

  // Even a zero is one decimal too many, since "1.000" may mean a thousand.
  (_, fraction) = number.cut('.')
  if fraction is some(digits) and digits.size > @decimals { return none }
  match self {
    :fridge => :fridge(try WattHours.of(try number.to_int()))
    :sun => :sun(try SunHours.of(try Hundredths.read(number)))
    :max_volts => :max_volts(try Limit.of(try Tenths.read(number)))
    :max_amps => :max_amps(try Limit.of(try Tenths.read(number)))
    :charge_amps => :charge_amps(try ChargeCurrent.of(try Tenths.read(number)))
  }
}

// Gives a number plain digits and a decimal point, and takes out the commas between its thousands.
fn respelled(number: Str, has_decimal_comma: Bool) -> Text {
  var plain = ""
  for c in number.chars {
    if unicode.digit_value(c) is some(digit) {
      plain.add("{digit}")
    } else if c is '٫' | '．' or (c == ',' and has_decimal_comma) {
      plain.push('.')
    } else if not unicode.is_default_ignorable(c) {
      plain.push_char(c)
    }
  }

  ungrouped = plain.replace(",", "")
  if ungrouped.with_commas() == plain and not plain.starts_with("0") { ungrouped } else { plain }
}
