// The boat's roof is a grid, and each of its squares is the size of one solar cell. x runs from the
// stern to the bow, and y from port to starboard.

pub const length = 28
pub const width = 18

pub data Square { x: Int, y: Int }

// A rectangle of squares. It includes its left and top edges, and stops short of the other two.
pub data Area { left: Int, top: Int, right: Int, bottom: Int }

pub const whole = Area { left: 0, top: 0, right: length, bottom: width }

pub fn Area.has(self, square: Square) -> Bool {
  @left <= square.x < @right and @top <= square.y < @bottom
}

pub fn Area.is_on_roof(self) -> Bool {
  @left >= 0 and @top >= 0 and @right <= length and @bottom <= width
}

pub fn Area.is_clear_of(self, other: Area) -> Bool {
  claim if result {
    every square: Square { not (@has(square) and other.has(square)) }
  }

  @right <= other.left or other.right <= @left or @bottom <= other.top or other.bottom <= @top
}
