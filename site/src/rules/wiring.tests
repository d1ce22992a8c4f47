import ./chain { volt, watt }

// A panel whose chains make 9 V each, and can carry these currents.
fn panel(amps: [Int]) -> List<Chain> {
  amps.map(limit => Chain { voltage: 9 * volt, limit: limit * 1000 })
}

// The watts in series, in parallel and separately.
fn watts(panels: [List<Chain>], least_volts: Int = 0) -> List<Int> {
  Wiring.all.map(wiring => wiring.power(panels, least_volts * volt) / watt)
}

test "without shade, like panels give the same however they're wired" {
  expect watts([panel([10, 10]), panel([10, 10])]) == [360, 360, 360]
  expect watts([]) == [0, 0, 0]
}

test "series does better when one chain is dark" {
  // In parallel, the shaded panel needs both chains to reach 18 V, so it gives only 1 A.
  expect watts([panel([10, 1]), panel([10, 10])]) == [270, 198, 270]
}

test "parallel does better when a whole panel is dim" {
  expect watts([panel([7, 7]), panel([10, 10])]) == [252, 306, 306]
}

test "in parallel, unlike panels hold each other back even in full sun" {
  expect watts([panel([10, 10]), panel([10, 10, 10])]) == [450, 360, 450]
}

test "in parallel, a panel that can't reach the shared voltage gives nothing" {
  outputs = Wiring.parallel.run([panel([1, 1]), panel([10, 10, 10])], 0)
  expect outputs.map(output => (output.voltage, output.milliamps)) == [(0, 0), (27 * volt, 10_000)]
}

test "of two equal draws, the one that the earlier chain sets is taken" {
  // 5 A at 18 V is as good as 10 A at 9 V.
  for wiring in Wiring.all {
    expect wiring.run([panel([5, 10])], 0)[0].milliamps == 5000
    expect wiring.run([panel([10, 5])], 0)[0].milliamps == 10_000
  }
}

test "a shared controller keeps a dark chain working to stay at the least voltage" {
  expect [9, 10, 18, 19].map(least => watts([panel([10, 1])], least_volts: least))
    == [[90, 90, 90], [18, 18, 90], [18, 18, 90], [0, 0, 90]]
}

test "of two equal draws that can charge, the earlier chain's is still taken" {
  // 4 A at 27 V is as good as 6 A at 18 V, and 20 A at 9 V would be better.
  for wiring in [Wiring.series, :parallel] {
    expect wiring.run([panel([20, 4, 6])], 15 * volt)[0].milliamps == 4000
    expect wiring.run([panel([20, 6, 4])], 15 * volt)[0].milliamps == 6000
  }
}

type Small = Int where 0 <= it <= 6

// A slow model, which tries every current and voltage. A chain is its volts and its limit in amps.
fn swept_watts(panels: [List<(Small, Small)>], least_volts: Int) -> List<Int> {
  var curves = List<List<Int>>()
  for chains in panels {
    var volts_by_amps = List.filled(7, 0)
    for (volts, limit) in chains {
      for amps in 0..=limit { volts_by_amps[amps] += volts }
    }

    curves.push(volts_by_amps)
  }

  var series = 0, parallel = 0, separate = 0
  for amps in 0..=6 {
    volts = curves.sum(curve => curve[amps])
    if volts >= least_volts { series = max(series, amps * volts) }
  }

  for volts in least_volts..=curves.sum(curve => curve[0]) {
    amps = curves.sum(curve => curve.find_last_where(reached => reached >= volts) else 0)
    parallel = max(parallel, volts * amps)
  }

  for curve in curves {
    separate += List.filled_by(7, amps => amps * curve[amps]).max() else 0
  }

  [series, parallel, separate]
}

test "each wiring finds the most power that a full sweep does" (
  panels: List<List<(Small, Small)>>,
  least: Small,
) {
  scaled = panels.map(chains => chains.map(((volts, amps)) => Chain {
    voltage: volts * volt,
    limit: amps * 1000,
  }))

  for least_volts in [0, least, 5 * least] {
    expect watts(scaled, least_volts: least_volts) == swept_watts(panels, least_volts)
  }
}
