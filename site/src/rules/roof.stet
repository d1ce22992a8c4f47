// The boat's roof is a grid, and each of its squares is the size of one solar cell. x runs from the
// stern to the bow, and y from port to starboard.

pub const length = 28
pub const width = 18

pub data Square { x: Int, y: Int }

// A rectangle of squares. It includes its left and top edges, and stops short of the other two.
pub data Area { left: Int, top: Int, right: Int, bottom: Int }

pub const whole = Area { left: 0, top: 0, right: length, bottom: width }
pub const middle = Square { x: length / 2, y: width / 2 }

pub fn Area.has(self, square: Square) -> Bool {
  @left <= square.x < @right and @top <= square.y < @bottom
}

spec fn Area.has_squares(self) -> Bool { @left < @right and @top < @bottom }

pub fn Area.is_on_roof(self) -> Bool {
  claim if result {
    every square: Square {
      if @has(square) { whole.has(square) }
    }
  }

  // Otherwise one of its corners is off the roof.
  claim if not result and @has_squares() {
    not whole.has(Square { x: @left, y: @top })
      or not whole.has(Square { x: @right - 1, y: @bottom - 1 })
  }

  @left >= 0 and @top >= 0 and @right <= length and @bottom <= width
}

pub fn Area.is_clear_of(self, other: Area) -> Bool {
  claim if result {
    every square: Square { not (@has(square) and other.has(square)) }
  }

  // Otherwise they share this square.
  spec shared = Square { x: max(@left, other.left), y: max(@top, other.top) }
  claim if not result and @has_squares() and other.has_squares() {
    @has(shared) and other.has(shared)
  }

  @right <= other.left or other.right <= @left or @bottom <= other.top or other.bottom <= @top
}

pub fn Area.squares(self) -> List<Square> {
  claim every square: Square { result.has(square) == @has(square) }

  var squares = List<Square>()
  for y in @top..@bottom {
    for x in @left..@right { squares.push(Square { x, y }) }
  }

  squares
}

// This square, and those within `reach` of it on every side.
pub fn Square.around(self, reach: Int) -> Area {
  Area { left: @x - reach, top: @y - reach, right: @x + reach + 1, bottom: @y + reach + 1 }
}

// A straight line that's one square thick, has no gaps, and includes both ends.
pub fn line(from: Square, to: Square) -> List<Square> {
  spec last = max(max(to.x - from.x, from.x - to.x), max(to.y - from.y, from.y - to.y))
  claim result.size == last + 1 and result.first() == from and result.last() == to
  claim every step, square in result {
    is_nearest(square.x - from.x, (to.x - from.x) * step, last)
      and is_nearest(square.y - from.y, (to.y - from.y) * step, last)
  }

  (dx, dy) = (to.x - from.x, to.y - from.y)
  steps = max(dx.abs(), dy.abs())
  if steps == 0 { return [from] }
  List.filled_by(steps + 1, step => Square {
    x: from.x + rounded_ratio(dx * step, steps),
    y: from.y + rounded_ratio(dy * step, steps),
  })
}

// No whole number is closer to `top / bottom`.
spec fn is_nearest(number: Int, top: Int, bottom: Int) -> Bool {
  -bottom <= 2 * (number * bottom - top) <= bottom
}

fn rounded_ratio(top: Int, bottom: Int) -> Int {
  claim if bottom > 0 { is_nearest(result, top, bottom) }

  (2 * top + bottom).floor_div(2 * bottom)
}
