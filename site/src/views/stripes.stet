// The shade on the bare roof. A rope's squares may touch only at their corners, so a line that's
// one square wide joins each shaded square to its shaded neighbors.
import ../rules/roof { Square }
import ../rules/shading { Shade, Shadows }

// A square is joined to itself, which draws a dot, and to the four neighbors that come after it.
const steps = [(0, 0), (1, 0), (-1, 1), (0, 1), (1, 1)]

pub view Stripes(shadows: Shadows) {
  <filter id="soft" filterUnits="userSpaceOnUse"><feGaussianBlur stdDeviation=".3"/></filter>
  <g class="bare" filter="url(#soft)">
    for shade in [Shade.light, :medium, :deep] {
      <path class="stripe shade-{shade.name}" d={lines(shadows, shade)}/>
    }
  </g>
}

// A line between two shades has the lighter one, so a stripe is unbroken where another crosses it.
fn lines(shadows: Shadows, shade: Shade) -> Text {
  var path = ""
  for from in roof.whole.squares() {
    here = shadows.at(from).lets_through
    if here > shade.lets_through { continue }
    start = joint(shadows, from)
    for (dx, dy) in steps {
      to = Square { x: from.x + dx, y: from.y + dy }
      if max(here, shadows.at(to).lets_through) == shade.lets_through {
        path.add("M{start}L{joint(shadows, to)}")
      }
    }
  }

  path
}

// Where the lines meet in a square. A slanting rope steps sideways from time to time, and there the
// point moves off the square's middle, to take out the kink.
fn joint(shadows: Shadows, square: Square) -> Text {
  var count = 0, pull_x = 0, pull_y = 0
  for dy in -1..=1 {
    for dx in -1..=1 {
      if shadows.at(Square { x: square.x + dx, y: square.y + dy }) == :clear { continue }
      count += 1
      pull_x += dx
      pull_y += dy
    }
  }

  tenths = if count == 3 and pull_x.abs() + pull_y.abs() == 1 { 3 } else { 0 }
  "{square.x}.{5 + tenths * pull_x} {square.y}.{5 + tenths * pull_y}"
}
