// The fridge, the sun, the controller and the battery, and how they're saved.
import json { Json }
import ./battery { Battery }
import ./chain { volt }
import ./panel { Hundredths }

pub type Tenths = Decimal(1)
pub type SunHours = Hundredths where 0.1 <= it <= 12
pub type WattHours = Int where 1 <= it <= 99_999

// The most that a controller can take in, in volts or amps. A wiring that's over one is ruled out.
pub type Limit = Tenths where 0.1 <= it <= 9999

// The most amps that a controller can put out. That only trims the power.
pub type ChargeCurrent = Tenths where 0.1 <= it <= 9999

pub data Settings {
  fridge_watt_hours: WattHours = 2200,
  sun_hours: SunHours = 5,
  max_volts: Limit = 100,
  max_amps: Limit = 50,
  battery: Battery? = none,
  charge_amps: ChargeCurrent = 50,
}

pub Settings is Json {
  version = 2

  fn upgrade(take old: SettingsV1) -> Settings {
    SettingsV1 { fridge_watt_hours, sun_hours, max_volts, max_amps } = old
    Settings {
      fridge_watt_hours,
      sun_hours: Hundredths.units(sun_hours.units * 10),
      max_volts,
      max_amps,
    }
  }
}

// The settings in older plans, whose hours have one decimal.
data SettingsV1 {
  fridge_watt_hours: WattHours = 2200,
  sun_hours: SunHoursV1 = 5,
  max_volts: Limit = 100,
  max_amps: Limit = 50,
}

pub SettingsV1 is Json

type SunHoursV1 = Tenths where 0.1 <= it <= 12

// The least voltage that a shared controller can charge from.
pub fn Settings.least_voltage(self) -> Int {
  claim match @battery {
    none => result == 0
    some(battery) => 4 * result == 5 * battery.volts * volt
  }

  battery = @battery else return 0
  battery.least_volts * volt
}
