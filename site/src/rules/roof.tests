test "a slanting line takes the nearest square at each step" {
  squares = line(Square { x: 0, y: 0 }, Square { x: 5, y: -2 })
  expect squares.map(square => square.y) == [0, 0, -1, -1, -2, -2]
}

test "a line joins its ends without a gap" (x: i8, y: i8) {
  (from, to) = (Square { x: 3, y: 4 }, Square { x, y })
  squares = line(from, to)
  expect squares.first() == from and squares.last() == to
  for i in 1..squares.size { expect squares[i - 1].around(1).has(squares[i]) }
}
