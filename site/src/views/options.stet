// What a shared controller could have settled on, which shows why it gives up on a chain or
// doesn't.
import ../rules/wiring { Draw }
import ./words

const most_shown = 5

// The first draw is the one that the panels work at. With only one, there was no choice to show.
pub view Options(draws: [Draw]) {
  [best, _, ..] = draws else return

  <div class="options">
    <h3>"The controller's choice"</h3>
    <p class="muted">
      "More current leaves less voltage. It settles where the two make the most power."
    </p>
    for i, draw in draws[..min(draws.size, most_shown)] key i {
      <div class="option" class.chosen={i == 0}>
        <span>
          "{words.volts(draw.voltage)} × {words.amps(draw.milliamps)} = "
          <b>{words.watts(draw.power())}</b>
        </span>
        <i style.width="{draw.power() * 100 / best.power()}%"></i>
      </div>
    }
  </div>
}
