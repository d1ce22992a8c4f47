// One panel's chains as bars, with a line across them at the current that's flowing.
import ../rules/explain { PanelReport }
import ./words

const width = 156.0
const margin = 8.0
const baseline = 62.0
const full_height = 52.0

// `tallest` is the current, in milliamps, that reaches the top. All the panels share it.
pub view Gauge(report: PanelReport, tallest: Int) {
  output = report.output
  slot = (width - margin) / F64(output.chains.size)
  level = baseline - height(output.milliamps, tallest)
  limits = output.chains.map(chain => words.amps(chain.limit))

  <svg
    class="gauge"
    viewBox="0 0 {width} 80"
    role="img"
    aria-label="Its chains can carry {limits.join(", ")}"
  >
    <path class="level" d="M0 {level}h{width}"/>
    for i, chain in output.chains key i {
      bar = slot - margin
      used = F64(output.voltage_from(chain)) / F64(chain.voltage)
      <g transform="translate({margin + F64(i) * slot} 0)">
        <Bar class="sunlit" width={bar} tall={height(report.sunlit_milliamps, tallest)}/>
        <Bar class="limit" width={bar} tall={height(chain.limit, tallest)}/>
        <Bar class="taken" width={bar * used} tall={height(output.milliamps, tallest)}/>
        if report.chains[i].state == :bypassed {
          <path class="diode" d="M0 {level}h{bar}M{bar / 2.0} {level}m-4 -5v10l8 -5zm9 0v10"/>
        }
        <text x={bar / 2.0} y="75">{limits[i]}</text>
      </g>
    }
  </svg>
}

view Bar(tall: F64, ...rect) {<rect y={baseline - tall} height={tall} .../>}

fn height(milliamps: Int, tallest: Int) -> F64 { full_height * F64(milliamps) / F64(tallest) }
