// Why each panel and each chain gives what it does.
import ./chain { carried_voltage, voltage_at }
import ./panel { Panel, modeled_milliamps }
import ./planning { Plan }
import ./roof { Square }
import ./shading { Shade, Shadows, Time }
import ./wiring { Output, Wiring, lit_panels_work }

pub table State | label: Str {
  full          | "Full power"
  limited       | "Limited by its darkest cell"
  held          | "Held back by others"
  bypassed      | "Bypassed"
  idle          | "Voltage too low"
}

// `darkest` is none for a chain that has no shade on it.
pub data ChainReport { state: State, darkest: Square? }

// How the battery's least voltage costs a panel power.
pub type BatteryCause =
  // It can't reach the least voltage, and in series nor can its whole string.
  | out_of_reach
  // In series, this many chains would otherwise be skipped. A chain can be weak without any shade.
  | kept_chains(count: Int, are_dark: Bool)
  // In parallel, the controller would otherwise work at this lower voltage.
  | better_at(voltage: Int)

// `sunlit_milliamps` is what each of its chains could carry at this time with no shade.
pub data PanelReport {
  key number: Int,
  panel: Panel,
  output: Output,
  chains: List<ChainReport>,
  sunlit_milliamps: Int,
  battery_cause: BatteryCause?,
}

// What a mark tells the skipper about one of a panel's chains.
spec fn PanelReport.is_true_of(self, index: Size, shadows: Shadows) -> Bool {
  (lit, mark, cells) = (@output.chains[index], @chains[index], @panel.chain_cells(index))
  is_shaded = any cell in cells { shadows.at(cell) != :clear }
  is_limited = is_shaded and lit.limit == @output.milliamps
  is_flat_out = lit.limit == @output.milliamps
    and @output.voltage == carried_voltage(@output.chains, @output.milliamps)
  is_ringed = mark.darkest == if is_shaded { @panel.darkest_cell(index, shadows) } else { none }
  is_ringed and match mark.state {
    :full => is_flat_out and not is_shaded
    :limited => is_limited
    :held => 0 < @output.milliamps <= lit.limit and not is_flat_out and not is_limited
    :bypassed => @output.milliamps > lit.limit
    :idle => @output.milliamps == 0
  }
}

// A chain gives nothing just when it's marked "Bypassed" or "Voltage too low".
spec fn PanelReport.marks_the_dead_chains(self) -> Bool {
  every index, lit in @output.chains {
    if @output.voltage_from(lit) returns share {
      (share * @output.milliamps == 0) == (@chains[index].state is :bypassed | :idle)
    }
  }
}

// If the panel works at less than its sunlit current, a dark cell of its own is marked as the
// cause.
spec fn PanelReport.blames_its_own_shade(self) -> Bool {
  if 0 < @output.milliamps < @sunlit_milliamps {
    any mark in @chains { mark.state == :limited }
  }
}

// The battery is blamed just when the panel can't reach its least voltage, or would give more with
// no battery set. In series, it's the whole string that has to reach that voltage.
spec fn is_blamed_rightly(
  cause: BatteryCause?,
  plan: Plan,
  wiring: Wiring,
  time: Time,
  index: Size,
) -> Bool {
  (panels, least) = (plan.chains(time), plan.settings.least_voltage())
  is_out_of_reach = match wiring {
    :series => not wiring.reaches(panels, least)
    else => not wiring.reaches([panels[index]], least)
  }

  (now, without_battery) = (plan.outputs(wiring, time)[index], wiring.run(panels, 0)[index])
  gives_less = now.voltage * now.milliamps < without_battery.voltage * without_battery.milliamps
  (cause == :out_of_reach) == is_out_of_reach
    and (cause is not none) == (is_out_of_reach or gives_less)
}

pub fn panel_reports(plan: Plan, wiring: Wiring, time: Time) -> List<PanelReport> {
  spec least = plan.settings.least_voltage()
  spec is_reached = wiring.reaches(plan.chains(time), least)
  claim result.size == plan.layout.panels.size
  claim every i, report in result {
    report.number == i + 1
      and report.panel == plan.layout.panels[i]
      and report.output == wiring.run(plan.chains(time), least)[i]
      and report.chains.size == report.output.chains.size
  }

  claim every report in result {
    every index in 0..report.chains.size { report.is_true_of(index, plan.shadows_at(time)) }
  }

  claim every report in result {
    report.sunlit_milliamps == modeled_milliamps(report.panel.rating, :clear, time)
  }

  claim every report in result { report.marks_the_dead_chains() }
  claim every report in result {
    every mark in report.chains {
      if is_reached { wiring == :parallel or mark.state != :idle } else { mark.state == :idle }
    }
  }

  // Only in series can another panel lower this one's current.
  claim wiring == :series or every report in result { report.blames_its_own_shade() }

  claim every i, report in result {
    if plan.settings.battery is none {
      report.battery_cause is none
    } else {
      is_blamed_rightly(report.battery_cause, plan, wiring, time, i)
    }
  }

  // The same panels are worked out with no least voltage, if there's a battery to blame.
  without_battery = if plan.settings.battery is none {
    none
  } else {
    some(wiring.run(plan.chains(time), 0))
  }

  var reports = List<PanelReport>()
  for i, output in plan.outputs(wiring, time) {
    panel = plan.layout.panels[i]
    chains = chain_reports(panel, output, plan.shadows_at(time))
    sunlit_milliamps = panel.lit_chain(0, Shadows(), time).limit
    battery_cause = if without_battery is some(outputs) {
      pick_battery_cause(plan, wiring, time, output, outputs[i])
    } else {
      none
    }

    report = PanelReport { number: i + 1, panel, output, chains, sunlit_milliamps, battery_cause }
    proof lit_panels_work(wiring, plan.chains(time), least, i)
    proof true_marks_show_the_dead_chains(report, wiring, is_reached, plan.shadows_at(time))
    reports.push(report)
  }

  reports
}

proof fn true_marks_show_the_dead_chains(
  report: PanelReport,
  wiring: Wiring,
  is_reached: Bool,
  shadows: Shadows,
) {
  spec output = report.output

  require wiring.keeps_working(output, is_reached) and report.chains.size == output.chains.size <= 3
  require every lit in output.chains {
    lit.voltage == output.chains[0].voltage > 0 and lit.limit > 0
  }

  require every index in 0..report.chains.size { report.is_true_of(index, shadows) }

  claim report.marks_the_dead_chains()

  // A working chain has at least a third of the panel's voltage, which is too much to round away.
  prove every lit in output.chains {
    if 0 < output.milliamps <= lit.limit {
      if output.voltage_from(lit) returns share { share > 0 }
    }
  } by {
    spec whole = carried_voltage(output.chains, output.milliamps)
    prove lit.voltage <= whole <= 3 * lit.voltage
    prove whole <= output.voltage * lit.voltage
  }
}

fn chain_reports(panel: Panel, output: Output, shadows: Shadows) -> List<ChainReport> {
  List.filled_by(output.chains.size, index => {
    cell = panel.darkest_cell(index, shadows)
    is_shaded = shadows.at(cell) != :clear
    ChainReport {
      state: state_of(output, index, is_shaded),
      darkest: if is_shaded { cell } else { none },
    }
  })
}

fn state_of(output: Output, index: Size, is_shaded: Bool) -> State {
  chain = output.chains[index]
  if output.milliamps == 0 { return :idle }
  if chain.is_bypassed_at(output.milliamps) { return :bypassed }
  if chain.limit > output.milliamps { return :held }
  if is_shaded { return :limited }
  if output.has_volts_to_spare() { :held } else { :full }
}

// `now` is how one panel works, and `without_battery` is how it would with no battery set.
fn pick_battery_cause(
  plan: Plan,
  wiring: Wiring,
  time: Time,
  now: Output,
  without_battery: Output,
) -> BatteryCause? {
  is_short = voltage_at(now.chains, 0) < plan.settings.least_voltage()
  if plan.is_too_low(wiring) or (wiring == :parallel and is_short) { return :out_of_reach }
  if now.power() >= without_battery.power() { return none }
  if wiring == :parallel { return :better_at(without_battery.voltage) }

  kept = kept_chains_shades(plan, time, now.milliamps, without_battery.milliamps)
  :kept_chains(count: kept.size, are_dark: not kept.has(:clear))
}

// The darkest shade on each chain of the string that carries one current, but would be skipped at
// the other.
fn kept_chains_shades(plan: Plan, time: Time, carried: Int, skipped_at: Int) -> List<Shade> {
  shadows = plan.shadows_at(time)
  var shades = List<Shade>()
  for i, chains in plan.chains(time) {
    for index, chain in chains {
      if not chain.is_bypassed_at(carried) and chain.is_bypassed_at(skipped_at) {
        shades.push(shadows.at(plan.layout.panels[i].darkest_cell(index, shadows)))
      }
    }
  }

  shades
}

// The share of its unshaded power that a wiring loses. A small loss isn't rounded away.
pub fn percent_lost(plan: Plan, wiring: Wiring, time: Time) -> Int {
  possible = plan.unshaded().power(wiring, time)
  lost = possible - plan.power(wiring, time)
  if lost == 0 { 0 } else { max(1, (lost * 100 + possible / 2) / possible) }
}
