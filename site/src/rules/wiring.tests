import ./chain { volt, watt }

// A panel whose chains make 9 V each, and can carry these currents.
fn panel(amps: [Int]) -> List<Chain> {
  amps.map(limit => Chain { voltage: 9 * volt, limit: limit * 1000 })
}

// The watts in series, in parallel and separately.
fn watts(panels: [List<Chain>]) -> List<Int> {
  Wiring.all.map(wiring => wiring.power(panels) / watt)
}

test "without shade, like panels give the same however they're wired" {
  expect watts([panel([10, 10]), panel([10, 10])]) == [360, 360, 360]
  expect watts([]) == [0, 0, 0]
}

test "series does better when one chain is dark" {
  // In parallel, the shaded panel needs both chains to reach 18 V, so it gives only 1 A.
  expect watts([panel([10, 1]), panel([10, 10])]) == [270, 198, 270]
}

test "parallel does better when a whole panel is dim" {
  expect watts([panel([7, 7]), panel([10, 10])]) == [252, 306, 306]
}

test "in parallel, unlike panels hold each other back even in full sun" {
  expect watts([panel([10, 10]), panel([10, 10, 10])]) == [450, 360, 450]
}

test "in parallel, a panel that can't reach the shared voltage gives nothing" {
  outputs = Wiring.parallel.run([panel([1, 1]), panel([10, 10, 10])])
  expect outputs.map(output => (output.voltage, output.milliamps)) == [(0, 0), (27 * volt, 10_000)]
}

test "of two equal draws, the one that the earlier chain sets is taken" {
  // 5 A at 18 V is as good as 10 A at 9 V.
  for wiring in Wiring.all {
    expect wiring.run([panel([5, 10])])[0].milliamps == 5000
    expect wiring.run([panel([10, 5])])[0].milliamps == 10_000
  }
}

type Small = Int where 0 <= it <= 6

// A slow model, which tries every current and voltage. A chain is its volts and its limit in amps.
fn swept_watts(panels: [List<(Small, Small)>]) -> List<Int> {
  var curves = List<List<Int>>()
  for chains in panels {
    var volts_by_amps = List.filled(7, 0)
    for (volts, limit) in chains {
      for amps in 0..=limit { volts_by_amps[amps] += volts }
    }

    curves.push(volts_by_amps)
  }

  var series = 0, parallel = 0, separate = 0
  for amps in 0..=6 {
    series = max(series, amps * curves.sum(curve => curve[amps]))
  }

  for volts in 0..=curves.sum(curve => curve[0]) {
    amps = curves.sum(curve => curve.find_last_where(reached => reached >= volts) else 0)
    parallel = max(parallel, volts * amps)
  }

  for curve in curves {
    separate += List.filled_by(7, amps => amps * curve[amps]).max() else 0
  }

  [series, parallel, separate]
}

test "each wiring finds the most power that a full sweep does" (
  panels: List<List<(Small, Small)>>,
) {
  scaled = panels.map(chains => chains.map(((volts, amps)) => Chain {
    voltage: volts * volt,
    limit: amps * 1000,
  }))

  expect watts(scaled) == swept_watts(panels)
}
