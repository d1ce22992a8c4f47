// The wiring, from each panel down to the battery, with the reason for what each panel gives.
import icons { Icon }
import ../rules/charging { passed_on }
import ../rules/explain { PanelReport }
import ../rules/planning { Plan, to_watts }
import ../rules/settings { Settings }
import ../rules/shading { Time }
import ../rules/wiring { Wiring }
import ../state/viewing
import ./controller_choice { ControllerChoice }
import ./gauge { Gauge }
import ./reasons { reason }
import ./warning { Warning }
import ./words

type Place = first | later | last

// One row's two wires, in a box of 60 by 100 whose right edge has terminals at 35 and 65.
table wires(wiring: Wiring, place: Place) -> (Str, Str) {
  _       | :first => ("M60 35H12V100", "M60 65H36V100")
  _       | :last  => ("M12 0V65H60", "M36 0V35H60")
  :series | :later => ("M12 0V100M36 0V35H60", "M60 65H36V100")
  _       | :later => ("M12 0V100M12 35H60", "M36 0V100M36 65H60")
}

pub view Diagram(plan: Plan, reports: [PanelReport]) {
  tallest = reports.map(report => report.sunlit_milliamps).max() else return

  <section class="sheet diagram">
    <header>
      <h2>"Follow the current"</h2>
      <select
        aria-label="Wiring in the diagram"
        value={viewing.wiring}
        on.change={viewing.show_wiring(value)}
      >
        for wiring in Wiring.all { <option value={wiring.name}>{wiring.label}</option> }
      </select>
      <select
        aria-label="Time in the diagram"
        value={viewing.time}
        on.change={viewing.show_time(value)}
      >
        for time in Time.all { <option value={time.name}>{words.when(time)}</option> }
      </select>
    </header>
    <Warning plan={plan}/>
    <p class="muted">
      "{principle(viewing.wiring)} Each bar is a chain of cells, as tall as the current that its "
      "darkest cell lets through. Gold is power that's taken, and blue goes unused. A chain that "
      "can't reach the white line is skipped."
    </p>
    <div class="circuit">
      <ol>
        for report in reports {
          <PanelRow report={report} tallest={tallest} settings={plan.settings}/>
        }
        <li>
          <Wires place={:last} has_controller={viewing.wiring != :separate}/>
          <span class="battery">
            <Icon name={icons.battery_charging}/><Icon name={icons.refrigerator}/>
          </span>
          <p>
            <span class="total">
              <strong>{words.watts(plan.power(viewing.wiring, viewing.time))}</strong>
              " for the battery and the fridge"
            </span>
            if viewing.wiring != :separate {
              <Unused
                intake={reports.sum(report => report.output.power())}
                settings={plan.settings}
                whose="The"
              />
            }
          </p>
        </li>
      </ol>
      <ControllerChoice
        draws={viewing.wiring.draws(plan.chains(viewing.time))}
        least={plan.settings.least_voltage()}
      />
    </div>
  </section>
}

view PanelRow(report: PanelReport, tallest: Int, settings: Settings) {
  output = report.output

  <li>
    <Wires
      place={if report.number == 1 { :first } else { :later }}
      has_controller={viewing.wiring == :separate}
    />
    <Gauge report={report} tallest={tallest}/>
    <p>
      <span class="sum">
        <strong>"#{report.number} gives {words.watts(output.power())}"</strong>
        " ({words.volts(output.voltage)} × {words.amps(output.milliamps)})"
      </span>
      <span class="why muted">{reason(report, viewing.wiring, settings.least_voltage())}</span>
      if viewing.wiring == :separate {
        <Unused intake={output.power()} settings={settings} whose="Its"/>
      }
    </p>
  </li>
}

// What a controller's charge current trims from the power that it takes, if anything.
view Unused(intake: Int, settings: Settings, whose: Str) {
  battery = settings.battery else return
  unused = intake - passed_on(intake, settings)

  if unused == 0 { return }

  <span class="unused">
    "{whose} controller passes on at most {words.setting(settings.charge_amps, "A")} to the "
    "{battery.volts} V battery, which leaves "
    <b>
      if to_watts(unused) == 0 { "less than 1 W" } else { "{words.watts(unused)}" }
    </b>
    " unused."
  </span>
}

view Wires(place: Place, has_controller: Bool) {
  (negative, positive) = wires(viewing.wiring, place)

  <span class="wires">
    <svg viewBox="0 0 60 100" preserveAspectRatio="none" aria-hidden="true">
      <path class="negative" d={negative}/>
      <path class="positive" d={positive}/>
    </svg>
  </span>
  if has_controller { <span class="controller">"Controller"</span> }
}

table principle(wiring: Wiring) -> Str {
  :series   => "In series, one current has to pass through every panel."
  :parallel => "In parallel, every panel has to work at the same voltage."
  :separate => "With a controller of its own, each panel finds its own best current."
}
