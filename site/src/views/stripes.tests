test "a slanting rope is drawn as one straight line" {
  var shadows = Shadows()
  shadows.paint(roof.line(Square { x: 1, y: 1 }, Square { x: 4, y: 2 }), :deep)
  expect lines(shadows, :deep).split('M').list()[1..] == [
    "1.5 1.5L1.5 1.5",
    "1.5 1.5L2.5 1.8",
    "2.5 1.8L2.5 1.8",
    "2.5 1.8L3.5 2.2",
    "3.5 2.2L3.5 2.2",
    "3.5 2.2L4.5 2.5",
    "4.5 2.5L4.5 2.5",
  ]
  expect lines(shadows, :medium) == ""
}
