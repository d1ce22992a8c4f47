// Why a chain gives what it does.
import ./chain { voltage_at }
import ./panel { Panel }
import ./planning { Plan }
import ./roof { Square }
import ./shading { Shadows, Time }
import ./wiring { Output, Wiring }

pub table State | label: Str {
  full          | "Full power"
  limited       | "Limited by its darkest cell"
  held          | "Held back by others"
  bypassed      | "Bypassed"
  idle          | "Voltage too low"
}

// `darkest` is none for a chain that has no shade on it.
pub data ChainReport { state: State, darkest: Square? }

// `sunlit_milliamps` is what each of its chains could carry at this time with no shade.
pub data PanelReport {
  key number: Int,
  panel: Panel,
  output: Output,
  chains: List<ChainReport>,
  sunlit_milliamps: Int,
}

pub fn panel_reports(plan: Plan, wiring: Wiring, time: Time) -> List<PanelReport> {
  var reports = List<PanelReport>()
  for i, output in plan.outputs(wiring, time) {
    panel = plan.layout.panels[i]
    chains = chain_reports(panel, output, plan.shadows_at(time))
    sunlit_milliamps = panel.lit_chain(0, Shadows(), time).limit
    reports.push(PanelReport { number: i + 1, panel, output, chains, sunlit_milliamps })
  }

  reports
}

fn chain_reports(panel: Panel, output: Output, shadows: Shadows) -> List<ChainReport> {
  List.filled_by(output.chains.size, index => {
    cell = panel.darkest_cell(index, shadows)
    is_shaded = shadows.at(cell) != :clear
    ChainReport {
      state: state_of(output, index, is_shaded),
      darkest: if is_shaded { cell } else { none },
    }
  })
}

fn state_of(output: Output, index: Size, is_shaded: Bool) -> State {
  chain = output.chains[index]
  if output.milliamps == 0 { return :idle }
  if chain.is_bypassed_at(output.milliamps) { return :bypassed }
  has_volts_to_spare = voltage_at(output.chains, output.milliamps) > output.voltage
  if chain.limit > output.milliamps or has_volts_to_spare { return :held }
  if is_shaded { :limited } else { :full }
}

// The share of its unshaded power that a wiring loses. A small loss isn't rounded away.
pub fn percent_lost(plan: Plan, wiring: Wiring, time: Time) -> Int {
  possible = plan.unshaded().power(wiring, time)
  lost = possible - plan.power(wiring, time)
  if lost == 0 { 0 } else { max(1, (lost * 100 + possible / 2) / possible) }
}
