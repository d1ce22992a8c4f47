// What a plan would give with panels that aren't there yet.
import ./chain { Chain }
import ./charging { delivered }
import ./panel { Panel }
import ./planning { Plan }
import ./roof { Square }
import ./shading { Shade, Shadows, Time }
import ./wiring { Wiring }

part proofs/added_panels

// The chains if these panels joined the others. They hang off the roof, where there's no shade.
fn chains_with(plan: Plan, added: [Panel], time: Time) -> List<List<Chain>> {
  plan.chains(time) + added.map(panel => panel.lit_chains(Shadows(), time))
}

fn power_with(plan: Plan, added: [Panel], wiring: Wiring, time: Time) -> Int {
  delivered(wiring, chains_with(plan, added, time), plan.settings)
}

pub fn watt_hours_with(plan: Plan, added: [Panel], wiring: Wiring) -> Int {
  plan.over_the_day(time => power_with(plan, added, wiring, time))
}

// `grown` is `plan` with these panels added after its own, anywhere that no shade reaches them.
// The shade on `plan`'s own panels is as it was.
pub spec fn is_grown_from(grown: Plan, plan: Plan, added: [Panel]) -> Bool {
  own = plan.layout.panels
  grown.settings == plan.settings
    and grown.layout.panels.size == own.size + added.size
    and (every i, panel in own { grown.layout.panels[i] == panel })
    and (every i, panel in added {
      grown.layout.panels[own.size + i].model == panel.model
        and grown.layout.panels[own.size + i].rating == panel.rating
    })
    and every time: Time {
      every i, panel in grown.layout.panels {
        every square: Square {
          if panel.area().has(square) {
            grown.shadows_at(time).at(square)
              == if i < own.size { plan.shadows_at(time).at(square) } else { Shade.clear }
          }
        }
      }
    }
}

// What's foretold is what the card shows once the panels are really there.
pub proof fn added_panels_give_what_was_said(
  plan: Plan,
  added: [Panel],
  grown: Plan,
  wiring: Wiring,
) {
  require is_grown_from(grown, plan, added)
  claim grown.watt_hours(wiring) == watt_hours_with(plan, added, wiring)

  grown_gives_the_same_power(plan, added, grown, wiring, :morning)
  grown_gives_the_same_power(plan, added, grown, wiring, :noon)
  grown_gives_the_same_power(plan, added, grown, wiring, :afternoon)
}
