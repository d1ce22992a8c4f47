test "shade that hangs over the edge doesn't wrap round to the next row" {
  var shadows = Shadows()
  shadows.paint(Square { x: 27, y: 0 }.around(1).squares(), :deep)
  shaded = roof.whole.squares().filter(square => shadows.at(square) == :deep)
  expect shaded.map(square => (square.x, square.y)) == [(26, 0), (27, 0), (26, 1), (27, 1)]
}

test "shadows read back as they were saved" (dabs: List<(u8, u8, Shade)>) {
  var shadows = Shadows()
  for (x, y, shade) in dabs { shadows.paint([Square { x, y }], shade) }
  expect Shadows.from_stand_in(shadows.stand_in()) == shadows
}

expect Shadows.from_stand_in("..#") is none
expect Shadows.from_stand_in("?".repeat(square_count)) is none
