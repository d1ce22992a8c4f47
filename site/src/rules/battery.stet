// The battery that the controllers charge.
import json { Json }

// A controller can't charge it from less than `least_volts`, unless it can step the voltage up.
pub table Battery | volts: Int | least_volts: Int {
  twelve          | 12         | 15
  twenty_four     | 24         | 30
  forty_eight     | 48         | 60
}

pub Battery is Json

pub fn Battery.amp_hours(self, watt_hours: Int) -> Int {
  require watt_hours >= 0

  // It's the nearest whole number, and a half goes up.
  claim -@volts < 2 * (result * @volts - watt_hours) <= @volts

  (watt_hours + @volts / 2) / @volts
}
