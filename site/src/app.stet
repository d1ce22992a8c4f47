import ./rules/examples
import ./rules/explain
import ./state/viewing
import ./views/bench { Bench }
import ./views/verdict { Comparison, Verdict }

view Page() {
  live plan = examples.one_rope()
  live reports = explain.panel_reports(@plan, viewing.wiring, viewing.time)

  <main>
    <header class="masthead">
      <hgroup>
        <h1>"Shade on Solar Panels"</h1>
        <p>"Paint a rope's shadow on the roof, and see which wiring still runs the fridge."</p>
      </hgroup>
    </header>
    <Bench plan={@plan} reports={@reports}/>
    <aside>
      <Verdict plan={@plan}/>
      <Comparison plan={@plan}/>
    </aside>
  </main>
}
