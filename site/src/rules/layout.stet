// Where the panels lie on the roof.
import json { Json }
import ./panel { Model, Panel }
import ./roof { Square }

pub type Layout { pub readonly panels: List<Panel> }
  // Every panel is wholly on the roof, and none lies on another. So a square has at most one cell.
  claim every placed in @panels { placed.area().is_on_roof() }
  // allow(slow-guard): At most 15 panels fit, so the test of a longer list soon fails.
  claim every i, first in @panels {
    every j, second in @panels { i == j or first.area().is_clear_of(second.area()) }
  }

pub Layout is Json

pub fn Layout.new() -> Layout { Layout { panels: [] } }

pub fn Layout.panel_at(self, square: Square) -> Size? {
  @panels.find_where(placed => placed.area().has(square))
}

// It's wholly on the roof, and clear of every panel but the lifted one.
pub spec fn Layout.fits(self, wanted: Panel, lifted: Size?) -> Bool {
  wanted.area().is_on_roof()
    and every i, placed in @panels { lifted == i or placed.area().is_clear_of(wanted.area()) }
}

// `lifted` is the position in the list of a panel that's being moved, and so isn't in the way.
fn Layout.has_room_for(self, wanted: Panel, lifted: Size?) -> Bool {
  claim result == @fits(wanted, lifted)

  for i, placed in @panels {
    if lifted != i and not placed.area().is_clear_of(wanted.area()) { return false }
  }

  wanted.area().is_on_roof()
}

// Returns false if the panel doesn't fit there.
pub fn Layout.add(edit self, wanted: Panel) -> Bool {
  claim result == (old self).fits(wanted, none)
  claim @panels == if result { old @panels + [wanted] } else { old @panels }

  if not @has_room_for(wanted, none) { return false }
  @panels.push(wanted)
  true
}

// Returns false if there's no such panel, or the new one doesn't fit.
pub fn Layout.replace(edit self, index: Size, wanted: Panel) -> Bool {
  claim result == (index < old @panels.size and (old self).fits(wanted, index))
  claim @panels.size == old @panels.size
  claim every i, was in old @panels {
    @panels[i] == if result and i == index { wanted } else { was }
  }

  if index >= @panels.size or not @has_room_for(wanted, index) { return false }
  @panels[index] = wanted
  true
}

pub fn Layout.remove(edit self, unwanted: Panel) {
  claim every placed in old @panels { @panels.has(placed) == (placed != unwanted) }
  claim every placed in @panels { (old @panels).has(placed) }

  if @panels.find(unwanted) is some(index) { _ = @panels.remove(index) }
}

// The same panel, in the closest place where it fits.
pub fn Layout.nearest_fit(self, wanted: Panel, lifted: Size? = none) -> Panel? {
  claim match result {
    some(fit) => @fits(fit, lifted) and fit == Panel { ..wanted, x: fit.x, y: fit.y }
    none => every y in 0..roof.width {
      every x in 0..roof.length { not @fits(Panel { ..wanted, x, y }, lifted) }
    }
  }

  claim if @fits(wanted, lifted) { result == wanted }

  var fits = List<Panel>()
  for y in 0..roof.width {
    for x in 0..roof.length {
      invariant if @fits(wanted, lifted) and (wanted.y, wanted.x) < (y, x) { fits.has(wanted) }

      moved = Panel { ..wanted, x, y }
      if @has_room_for(moved, lifted) { fits.push(moved) }
    }
  }

  // Saying this of the whole list makes the proof much quicker.
  prove every fit in fits {
    @fits(fit, lifted) and fit == Panel { ..wanted, x: fit.x, y: fit.y }
  }

  fits.min_by(fit => squared_distance(fit, wanted))
}

fn squared_distance(from: Panel, to: Panel) -> Int {
  claim result >= 0 and (result == 0) == (from.x == to.x and from.y == to.y)

  (dx, dy) = (from.x - to.x, from.y - to.y)
  dx * dx + dy * dy
}

// A new panel in a free place, turned only if it has to be.
pub fn Layout.place_for(self, model: Model) -> Panel? {
  @nearest_fit(Panel(model, 0, 0)) else @nearest_fit(Panel(model, 0, 0, is_turned: true))
}

// Puts `wanted` in place of `was`, as close as it fits to where it asks to be, and returns it as it
// was placed. If there's no room, or `was` has gone, nothing changes.
pub fn Layout.exchange(edit self, was: Panel, wanted: Panel) -> Panel? {
  claim @panels.size == old @panels.size
  claim every i, before in old @panels {
    @panels[i] == if before == was { result else was } else { before }
  }

  claim every i, before in old @panels {
    if before == was and (old self).fits(wanted, i) { result == wanted }
  }

  claim if result is some(fit) { fit == Panel { ..wanted, x: fit.x, y: fit.y } }

  index = try @panels.find(was)
  placed = try @nearest_fit(wanted, lifted: index)
  if @replace(index, placed) { placed } else { none }
}
