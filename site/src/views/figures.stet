// Every figure side by side, and the model that they come from.
import fields
import extra/data_table
import ../rules/controller { cold_margin_percent }
import ../rules/planning { Plan }
import ../rules/wiring { Wiring }
import ./words

// The three times hold a power, before it's rounded to watts.
data Figures {
  wiring: Wiring,
  morning: Int,
  noon: Int,
  afternoon: Int,
  watt_hours: Int,
  millivolts: Int,
  milliamps: Int,
}

Figures is fields.Fields

fn figures_for(plan: Plan, wiring: Wiring) -> Figures {
  peak = controller.peak(wiring, plan.layout.panels)
  Figures {
    wiring,
    morning: plan.power(wiring, :morning),
    noon: plan.power(wiring, :noon),
    afternoon: plan.power(wiring, :afternoon),
    watt_hours: plan.watt_hours(wiring),
    millivolts: peak.millivolts,
    milliamps: peak.milliamps,
  }
}

pub view FiguresTable(plan: Plan) {
  live columns = [
    data_table.column("wiring", "Wiring"),
    data_table.column("morning", "Morning", sortable: false, numeric: true),
    data_table.column("noon", "Noon", sortable: false, numeric: true),
    data_table.column("afternoon", "Afternoon", sortable: false, numeric: true),
    data_table.column("watt_hours", "Whole day", numeric: true),
    data_table.column("millivolts", "Peak voltage", numeric: true),
    data_table.column("milliamps", "Peak current", numeric: true),
  ]
  live rows = Wiring.all.map(wiring => figures_for(plan, wiring))
  live table = data_table.table(@rows, row => row.wiring.name, @columns)

  <section class="sheet figures">
    <h2>"Side by side"</h2>
    <p class="muted">
      "The peaks are the most that one controller could get once the shade has moved off: the "
      "labels' short-circuit current, and their open-circuit voltage plus {cold_margin_percent}% "
      "for a cold morning."
    </p>
    <data_table.Table table={@table} label="The three wirings">
      view cell(row, field) { <Figure plan={plan} row={row} field={field}/> }
    </data_table.Table>
  </section>
}

view Figure(plan: Plan, row: Figures, field: Str) {
  peak = controller.Peak { millivolts: row.millivolts, milliamps: row.milliamps }

  match field {
    "morning" => "{words.watts(row.morning)}"
    "noon" => "{words.watts(row.noon)}"
    "afternoon" => "{words.watts(row.afternoon)}"
    "watt_hours" => <strong>{words.energy(row.watt_hours)}</strong>
    "millivolts" => <PeakFigure
      text={words.at_most(row.millivolts, "V")}
      is_over={peak.is_over_voltage(plan.settings)}
    />
    "milliamps" => <PeakFigure
      text={words.at_most(row.milliamps, "A")}
      is_over={peak.is_over_current(plan.settings)}
    />
    else => "{row.wiring.label}"
  }
}

view PeakFigure(text: Str, is_over: Bool) {
  if is_over { <span class="danger">"{text}, too high"</span> } else { "{text}" }
}

pub view Assumptions() {
  <details class="sheet">
    <summary>"How the model works, and what it leaves out"</summary>
    <ul>
      <li>
        "Two rows of cells make a chain. The same current passes through all of them, so the "
        "darkest cell limits the chain, as one kink limits a hose."
      </li>
      <li>
        "Each chain has a bypass diode. A larger current goes round the chain, which then gives "
        "nothing. A controller finds the current that gives the most power."
      </li>
      <li>
        "In parallel, current can flow backwards through a panel whose open-circuit voltage is "
        "less than another's working voltage. The figures assume a blocking diode on each such "
        "panel, and the parallel card names them."
      </li>
      <li>
        "Once a battery is set, a shared controller needs at least 15, 30 or 60 V to charge one of "
        "12, 24 or 48 V. It takes the most power that it can without going lower, even if that "
        "keeps a dark chain working. Panels that can't reach that voltage give nothing."
      </li>
      <li>
        "Separate controllers are taken to be the kind that can step the voltage up, so they have "
        "no least voltage. Their card says when ordinary ones would give less."
      </li>
      <li>
        "The two limits are on a controller's input, from the panels, and a wiring that's over one "
        "is never recommended. The charge current is on its output, and only trims the power: each "
        "controller passes on at most that current times the battery's voltage. Every total is "
        "what reaches the battery."
      </li>
      <li>
        "The morning and afternoon sun is half as strong as noon's. So noon brings half of an "
        "unshaded day's energy, and the others a quarter each. “Full sun” is the day's peak sun "
        "hours: about 5 in the tropics."
      </li>
      <li>"If you know the fridge's use in amp-hours, multiply that by the battery's voltage."</li>
      <li>
        "Nothing is lost to heat, diodes, cables or the battery, which is never full. Until a "
        "battery is set, a controller can use any voltage, however low, and pass on any power. A "
        "real boat gets less, so check with the makers before you rewire."
      </li>
    </ul>
  </details>
}
