// A drag across the roof. It's kept apart from the plan until it ends, so it can be called off.
import ./panel { Panel }
import ./planning { Plan }
import ./roof { Square }
import ./shading { Shade, Time }

pub data Paint { time: Time, shade: Shade, is_wide: Bool }
pub type Purpose = freehand(Paint) | straight(Paint) | carry(Panel)

pub type Gesture { purpose: Purpose, start: Square, end: Square, trail: List<Square> }

pub fn Gesture.new(take purpose: Purpose, start: Square) -> Gesture {
  claim result.trail == [start] and result.start == start and result.end == start

  Gesture { purpose, start, end: start, trail: [start] }
}

// A fast pointer skips squares, so the trail takes in those between.
pub fn Gesture.move_to(edit self, square: Square) {
  claim @purpose == old @purpose and @start == old @start and @end == square
  claim every other: Square {
    @trail.has(other) == ((old @trail).has(other) or roof.line(old @end, square).has(other))
  }

  for passed in roof.line(@end, square) {
    if not @trail.has(passed) { @trail.push(passed) }
  }

  @end = square
}

// If it carries a panel, this returns that panel in its new place.
pub fn Gesture.apply(self, edit plan: Plan) -> Panel? {
  claim match @purpose {
    :freehand(paint) => paint.is_laid(@trail, old plan, plan)
    :straight(paint) => paint.is_laid(roof.line(@start, @end), old plan, plan)
    :carry(held) => plan.shadows == old plan.shadows
      and plan.settings == old plan.settings
      and plan.layout.panels.size == old plan.layout.panels.size
      and every i, was in old plan.layout.panels { was == held or plan.layout.panels[i] == was }
  }

  match @purpose {
    :freehand(paint) => paint.apply(edit plan, @trail)
    :straight(paint) => paint.apply(edit plan, roof.line(@start, @end))
    :carry(held) =>
      return plan.layout.exchange(held, held.moved_by(@end.x - @start.x, @end.y - @start.y))
  }

  none
}

pub fn footprint(square: Square, is_wide: Bool) -> roof.Area {
  square.around(if is_wide { 1 } else { 0 })
}

// A brush covers the squares on its path, and a wide one covers their neighbors too.
spec fn Paint.covers(self, path: [Square], square: Square) -> Bool {
  reach = if @is_wide { 1 } else { 0 }
  roof.whole.has(square) and any passed in path {
    -reach <= square.x - passed.x <= reach and -reach <= square.y - passed.y <= reach
  }
}

// The squares that it covers have its shade at its time of day, and nothing else has changed.
spec fn Paint.is_laid(self, path: [Square], before: Plan, after: Plan) -> Bool {
  (was, now) = (before.shadows_at(@time), after.shadows_at(@time))
  after.differs_only_at(@time, before) and every square: Square {
    now.at(square) == if @covers(path, square) { @shade } else { was.at(square) }
  }
}

fn Paint.apply(self, edit plan: Plan, path: [Square]) {
  claim @is_laid(path, old plan, plan)

  plan.paint(@time, path.flat_map(square => footprint(square, @is_wide).squares()), @shade)
}
