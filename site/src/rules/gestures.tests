fn shaded(plan: Plan, time: Time) -> List<(Int, Int)> {
  squares = roof.whole.squares().filter(square => plan.shadows_at(time).at(square) != :clear)
  squares.map(square => (square.x, square.y))
}

// A drag two squares forward from the roof's corner, and then two to starboard.
fn round_a_corner(purpose: Purpose) -> Plan {
  var plan = Plan {}, gesture = Gesture(purpose, Square { x: 0, y: 0 })
  gesture.move_to(Square { x: 2, y: 0 })
  gesture.move_to(Square { x: 2, y: 2 })
  expect gesture.apply(edit plan) is none
  plan
}

test "a brush follows the pointer, and a rope joins its two ends" {
  paint = Paint { time: :morning, shade: :deep, is_wide: false }
  expect shaded(round_a_corner(:freehand(paint)), :morning)
    == [(0, 0), (1, 0), (2, 0), (2, 1), (2, 2)]
  expect shaded(round_a_corner(:straight(paint)), :morning) == [(0, 0), (1, 1), (2, 2)]
}

test "a wide rope covers its neighbors on the roof, at its own time of day" {
  plan = round_a_corner(:straight(Paint { time: :afternoon, shade: :light, is_wide: true }))

  // That's a block of four by four, without the two corners that are far from the rope.
  expect Time.all.map(time => shaded(plan, time).size) == [0, 0, 14]
  expect plan.shadows_at(:afternoon).at(Square { x: -1, y: 1 }) == :clear
}
