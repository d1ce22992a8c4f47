// The sentences that say why a panel gives what it does.
import ../rules/explain { BatteryCause, PanelReport }
import ../rules/wiring { Wiring }
import ./words

// `least` is the battery's least voltage.
pub fn reason(report: PanelReport, wiring: Wiring, least: Int) -> Text {
  var said = about_the_roof(report, wiring)
  if report.battery_cause is some(cause) { said.push(about_the_battery(cause, wiring, least)) }
  said.join(" ")
}

// What the panel's own shade, and the other panels, do to it.
fn about_the_roof(report: PanelReport, wiring: Wiring) -> List<Text> {
  // Neither matters to a panel that can't reach the least voltage even in full sun.
  if report.battery_cause == :out_of_reach { return [] }

  states = report.chains.map(chain => chain.state)
  current = words.amps(report.output.milliamps)
  skipped = states.count(state => state == :bypassed)
  if states.has(:idle) {
    return ["It can't reach the voltage that the others work at."]
  }

  if skipped == states.size {
    return ["No chain can carry {current}, so the current skips the whole panel."]
  }

  var causes = List<Text>()
  if skipped > 0 {
    causes.push(
      "The current skips {skipped.with_noun("chain", "chains")} that can't carry {current}."
    )
  }

  is_limited = states.has(:limited)
  if is_limited {
    causes.push("Its darkest working cell lets only {current} through.")
  }

  if report.output.has_volts_to_spare() or (states.has(:held) and not is_limited) {
    shared = if wiring == :series { "current" } else { "voltage" }
    causes.push("It could give more, but another panel sets the {shared}.")
  }

  if causes.is_empty() { ["Every chain is at full power."] } else { causes }
}

fn about_the_battery(cause: BatteryCause, wiring: Wiring, least: Int) -> Text {
  needed = words.volts(least)
  match cause {
    :out_of_reach => {
      subject = if wiring == :series { "The whole string" } else { "It" }
      "{subject} can't reach the {needed} that the battery needs."
    }
    :kept_chains(count, are_dark) => {
      kind = if are_dark { "dark" } else { "weaker" }
      chains = if count == 1 { "chain" } else { "chains" }
      "Skipping the {kind} {chains} would leave less than the battery's {needed}."
    }
    :better_at(voltage) => {
      lower = words.volts_against(voltage, least)
      "It would give more at {lower}, but that's less than the battery's {needed}."
    }
  }
}
