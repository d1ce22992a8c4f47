// How much of the panels' power the controllers pass on to the battery.
import ./chain { Chain, volt, watt }
import ./settings { Settings }
import ./wiring { Wiring }

// The rule: with a battery, a controller passes on at most its charge current times the battery's
// voltage. The current is in tenths.
pub spec fn trimmed(power: Int, settings: Settings) -> Int {
  match settings.battery {
    none => power
    some(battery) => min(power, settings.charge_amps.units * battery.volts * watt / 10)
  }
}

// How much one controller passes on, of the power that it takes from its panels.
pub fn passed_on(power: Int, settings: Settings) -> Int {
  claim result == trimmed(power, settings)

  battery = settings.battery else return power
  milliamps = settings.charge_amps.units * 100
  min(power, battery.volts * volt * milliamps)
}

// The power that reaches the battery from these panels.
pub fn delivered(wiring: Wiring, panels: [List<Chain>], settings: Settings) -> Int {
  spec outputs = wiring.run(panels, settings.least_voltage())
  claim result
    == if wiring == :separate {
      outputs.sum(output => trimmed(output.voltage * output.milliamps, settings))
    } else {
      trimmed(outputs.sum(output => output.voltage * output.milliamps), settings)
    }

  least = settings.least_voltage()
  if wiring == :separate {
    wiring.run(panels, least).sum(output => passed_on(output.power(), settings))
  } else {
    passed_on(wiring.power(panels, least), settings)
  }
}
