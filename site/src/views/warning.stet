// It goes wherever a wiring is drawn working, since someone could wire his boat from the picture.
import icons { Icon }
import ../rules/controller
import ../rules/planning { Plan }
import ../state/viewing
import ./words

pub view Warning(plan: Plan, ...p) {
  over = controller.excesses(viewing.wiring, plan.layout.panels, plan.settings)
  first = over.first() else return

  <p class="alert danger over-limit" ...>
    <Icon name={icons.triangle_alert}/>
    <span>
      <strong>"Don't wire it this way:"</strong>
      " {words.peak(first)} is over the controller's {words.limit(first)}"
      if over.get(1) is some(second) {
        ", and {words.peak(second)} is over its {words.limit(second)}"
      }
      "."
    </span>
  </p>
}
