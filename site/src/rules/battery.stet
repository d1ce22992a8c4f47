// The battery that the controllers charge.
import json { Json }

pub table Battery | volts: Int {
  twelve          | 12
  twenty_four     | 24
  forty_eight     | 48
}

pub Battery is Json

pub fn Battery.amp_hours(self, watt_hours: Int) -> Int {
  require watt_hours >= 0

  // It's the nearest whole number, and a half goes up.
  claim -@volts < 2 * (result * @volts - watt_hours) <= @volts

  (watt_hours + @volts / 2) / @volts
}
