import widgets/dialog
import widgets/toasts
import widgets/tooltips
import ./rules/explain
import ./state/editing
import ./state/viewing
import ./views/bench { Bench }
import ./views/comparison { Comparison }
import ./views/diagram { Diagram }
import ./views/figures { Assumptions, FiguresTable }
import ./views/keys { KeyHelp }
import ./views/masthead { Masthead }
import ./views/settings_fields { SettingsFields }
import ./views/verdict { Verdict }

view Page() {
  live plan = editing.plan
  live reports = explain.panel_reports(@plan, viewing.wiring, viewing.time)

  <main on.keydown={keys.on_page(event)}>
    <Masthead/>
    <Bench plan={@plan} reports={@reports}/>
    <aside class.has-battery={@plan.settings.battery is not none}>
      <Verdict plan={@plan}/>
      <Comparison plan={@plan}/>
      <SettingsFields/>
    </aside>
    <Diagram plan={@plan} reports={@reports}/>
    <FiguresTable plan={@plan}/>
    <Assumptions/>
    <KeyHelp/>
    <dialog.ConfirmDialog/>
    <tooltips.Tooltips/>
    <toasts.ToastList/>
  </main>
}
