// Their labels say 22 V and 37 V open circuit, and 10.5 A short circuit.
const unlike = [Panel(:standard, 0, 0), Panel(:large, 0, 5)]

test "voltages add up in series, and currents in parallel" {
  expect peak(:series, unlike) == Peak { millivolts: 64_900, milliamps: 10_500 }
  expect peak(:parallel, unlike) == Peak { millivolts: 40_700, milliamps: 21_000 }
  expect peak(:separate, unlike) == Peak { millivolts: 40_700, milliamps: 10_500 }
}

test "a limit may be reached, but not passed" {
  expect can_take(:series, unlike, Settings { max_volts: 64.9, max_amps: 10.5 })
  expect not can_take(:series, unlike, Settings { max_volts: 64.8, max_amps: 10.5 })
  expect not can_take(:series, unlike, Settings { max_volts: 64.9, max_amps: 10.4 })
}
