// A drag across the roof. It's kept apart from the plan until it ends, so it can be called off.
import ./panel { Panel }
import ./planning { Plan }
import ./roof { Square }
import ./shading { Shade, Time }

pub data Paint { time: Time, shade: Shade, is_wide: Bool }
pub type Purpose = freehand(Paint) | straight(Paint) | carry(Panel)

pub type Gesture { purpose: Purpose, start: Square, end: Square, trail: List<Square> }

pub fn Gesture.new(take purpose: Purpose, start: Square) -> Gesture {
  Gesture { purpose, start, end: start, trail: [start] }
}

// A fast pointer skips squares, so the trail takes in those between.
pub fn Gesture.move_to(edit self, square: Square) {
  for passed in roof.line(@end, square) {
    if not @trail.has(passed) { @trail.push(passed) }
  }

  @end = square
}

// If it carries a panel, this returns that panel in its new place.
pub fn Gesture.apply(self, edit plan: Plan) -> Panel? {
  match @purpose {
    :freehand(paint) => paint.apply(edit plan, @trail)
    :straight(paint) => paint.apply(edit plan, roof.line(@start, @end))
    :carry(held) =>
      return plan.layout.exchange(held, held.moved_by(@end.x - @start.x, @end.y - @start.y))
  }

  none
}

pub fn footprint(square: Square, is_wide: Bool) -> roof.Area {
  square.around(if is_wide { 1 } else { 0 })
}

fn Paint.apply(self, edit plan: Plan, path: [Square]) {
  plan.paint(@time, path.flat_map(square => footprint(square, @is_wide).squares()), @shade)
}
