import icons { Icon }
import widgets/toasts
import widgets/tooltips
import ./rules/explain
import ./state/editing
import ./state/saved
import ./state/viewing
import ./views/bench { Bench }
import ./views/diagram { Diagram }
import ./views/figures { Assumptions, FiguresTable }
import ./views/keys { KeyHelp }
import ./views/settings { SettingsFields }
import ./views/verdict { Comparison, Verdict }

view Page() {
  live plan = editing.plan
  live reports = explain.panel_reports(@plan, viewing.wiring, viewing.time)

  <main on.keydown={keys.on_page(event)}>
    <header class="masthead">
      <hgroup>
        <h1>"Shade on Solar Panels"</h1>
        <p>"Paint a rope's shadow on the roof, and see which wiring still runs the fridge."</p>
      </hgroup>
      <button class="ghost" disabled={not saved.can_undo} on.click={saved.step_back()}>
        <Icon name={icons.undo_2}/>"Undo"
      </button>
      <button class="ghost" disabled={not saved.can_redo} on.click={saved.step_forward()}>
        <Icon name={icons.redo_2}/>"Redo"
      </button>
      <button class="ghost wide-only" on.click={keys.open_help()}>
        <Icon name={icons.keyboard}/>"Keys"
      </button>
    </header>
    <Bench plan={@plan} reports={@reports}/>
    <aside>
      <Verdict plan={@plan}/>
      <Comparison plan={@plan}/>
      <SettingsFields/>
    </aside>
    <Diagram plan={@plan} reports={@reports}/>
    <FiguresTable plan={@plan}/>
    <Assumptions/>
    <KeyHelp/>
    <tooltips.Tooltips/>
    <toasts.ToastList/>
  </main>
}
