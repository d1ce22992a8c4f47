// Shade lies on the roof and not on a panel, so a panel can be moved out from under it.
import ./roof { Square }

// `sun` is the sun's strength on a flat roof, as a percentage of what panels are rated in.
pub table Time | label: Str  | sun: Int {
  morning      | "Morning"   | 50
  noon         | "Noon"      | 100
  afternoon    | "Afternoon" | 50
}

// `lets_through` is a percentage of the sunlight, and `mark` is how the shade is saved.
pub table Shade | label: Str | lets_through: Int | mark: Char {
  clear         | "No"       | 100               | '.'
  light         | "Light"    | 70                | '-'
  medium        | "Medium"   | 40                | '+'
  deep          | "Deep"     | 10                | '#'
}

const square_count = roof.length * roof.width

// The shade on every square of the roof at one time of day, a row at a time.
pub type Shadows { shades: List<Shade> } where shades.size == square_count

pub fn Shadows.new() -> Shadows {
  claim every square: Square { result.at(square) == :clear }

  Shadows { shades: List.filled(square_count, Shade.clear) }
}

pub fn Shadows.at(self, square: Square) -> Shade {
  if roof.whole.has(square) { @shades[square.y * roof.length + square.x] } else { :clear }
}

pub fn Shadows.is_clear(self) -> Bool { @shades.all(shade => shade == :clear) }

// These squares have the new shade if they're on the roof, and every other has what it had.
pub spec fn Shadows.is_painted(self, before: Shadows, squares: [Square], shade: Shade) -> Bool {
  every square: Square {
    @at(square)
      == if squares.has(square) and roof.whole.has(square) { shade } else { before.at(square) }
  }
}

// Whatever falls off the roof is ignored.
pub fn Shadows.paint(edit self, squares: [Square], shade: Shade) {
  claim @is_painted(old self, squares, shade)

  for square in squares {
    if roof.whole.has(square) { @shades[square.y * roof.length + square.x] = shade }
  }
}

pub Shadows is StandIn {
  fn stand_in(self) -> Text { @shades.map(shade => "{shade.mark}").join("") }

  fn from_stand_in(take marks: Text) -> Shadows? {
    var shades = List<Shade>()
    for mark in marks.chars {
      shades.push(try Shade.all.first_where(shade => shade.mark == mark))
    }

    if shades.size == square_count { Shadows { shades } } else { none }
  }
}
