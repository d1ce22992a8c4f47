// The lemmas for added_panels.stet.
part of added_panels

proof fn grown_gives_the_same_power(
  plan: Plan,
  added: [Panel],
  grown: Plan,
  wiring: Wiring,
  time: Time,
) {
  require is_grown_from(grown, plan, added)
  claim grown.power(wiring, time) == power_with(plan, added, wiring, time)

  (real, said) = (grown.chains(time), chains_with(plan, added, time))
  own = plan.layout.panels.size
  prove every i in 0..own { identical(real[i], said[i]) } by {
    shade_is_all_that_matters(
      plan.layout.panels[i],
      grown.shadows_at(time),
      plan.shadows_at(time),
      time,
    )
  }

  prove every i in own..real.size { identical(real[i], said[i]) } by {
    place_does_not_matter(grown.layout.panels[i], grown.shadows_at(time), added[i - own], time)
  }
}

// A panel's chains depend only on the shade that lies on it.
proof fn shade_is_all_that_matters(panel: Panel, first: Shadows, second: Shadows, time: Time) {
  require every square: Square {
    not panel.area().has(square) or first.at(square) == second.at(square)
  }

  claim identical(panel.lit_chains(first, time), panel.lit_chains(second, time))
}

// With no shade, panels of one model and label have the same chains, wherever they lie.
proof fn place_does_not_matter(panel: Panel, shadows: Shadows, like: Panel, time: Time) {
  require panel.model == like.model and panel.rating == like.rating
  require every square: Square { not panel.area().has(square) or shadows.at(square) == :clear }
  claim identical(panel.lit_chains(shadows, time), like.lit_chains(Shadows(), time))
}
