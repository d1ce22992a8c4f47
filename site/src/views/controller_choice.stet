// What a shared controller could have settled on, which shows why it gives up on a chain or
// doesn't.
import ../rules/wiring { Draw }
import ./words

// This many of each kind are shown, so those that can charge never crowd out those that can't.
const most_shown = 5

// The draws come with the most powerful first, and the panels work at the first that can charge.
// If it's the only one, there was no choice to show.
pub view ControllerChoice(draws: [Draw], least: Int) {
  strongest = draws.first() else return

  if draws.size == 1 and strongest.can_charge(least) { return }

  <div class="options">
    <h3>"The controller's choice"</h3>
    <p class="muted">
      "More current leaves less voltage. It settles where the two make the most power"
      if least > 0 { ", at {words.volts(least)} or more" }
      "."
    </p>
    for i, draw in listed(draws, least) key i {
      is_too_low = not draw.can_charge(least)
      <div class="option" class.chosen={i == 0 and not is_too_low} class.too-low={is_too_low}>
        <span>
          "{words.volts_against(draw.voltage, least)} × {words.amps(draw.milliamps)} = "
          <b>{words.watts(draw.power())}</b>
          if is_too_low { ", " <em>"too low to charge"</em> }
        </span>
        <i style.width="{draw.power() * 100 / strongest.power()}%"></i>
      </div>
    }
  </div>
}

fn listed(draws: [Draw], least: Int) -> List<Draw> {
  var usable = draws.filter(draw => draw.can_charge(least))
  var too_low = draws.filter(draw => not draw.can_charge(least))
  usable.truncate(most_shown)
  too_low.truncate(most_shown)
  usable + too_low
}
