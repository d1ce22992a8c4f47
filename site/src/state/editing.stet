// The tool in hand, the selected panel, and the drag or the typing that's under way.
import ../rules/battery { Battery }
import ../rules/entries { Entry }
import ../rules/gestures { Gesture, Paint, Purpose }
import ../rules/panel { Model, Panel, Rating }
import ../rules/planning { Plan }
import ../rules/roof { Square }
import ../rules/shading { Shade }
import ./saved
import ./viewing

pub table Tool | label: Str | hint: Str {
  rope         | "Rope"     | "Drag across the roof to lay a straight shadow."
  brush        | "Brush"    | "Drag to brush shade over the cells."
  erase        | "Erase"    | "Drag to wipe shade away."
  panels       | "Panels"   | "Drag a panel to move it, or select one to change it."
}

pub var tool = Tool.brush
pub var shade = Shade.medium
pub var is_wide = false

// The square that's being pointed at.
pub var cursor: Square? = none

var gesture: Gesture? = none

// A setting counts as it's typed, but is saved, as one step to undo, only when it's finished.
var typed: Entry? = none

// A panel is known by its value, so the selection lapses if Undo or another tab changes it.
var picked: Panel? = none

pub live selected_index = saved.plan.layout.panels.find_where(panel => panel == @picked)
pub live selected = if @selected_index is none { none } else { @picked }

// Otherwise a key could turn or remove a panel while the skipper is painting.
tested claim @selected is none or @tool == :panels

pub live is_dragging = @gesture is not none

// The plan as it would be if the drag and the typing ended now. The whole page shows this one.
pub live plan = preview(saved.plan, @gesture, @typed)

fn preview(take shown: Plan, drag: Gesture?, entry: Entry?) -> Plan {
  if drag is some(unfinished) { _ = unfinished.apply(edit shown) }
  if entry is some(unfinished) { unfinished.apply(edit shown.settings) }
  shown
}

// It's none while the field holds no valid number.
pub fn set_typed(entry: Entry?) { @typed = entry }

pub fn save_typed() {
  entry = @typed.take() else return
  saved.change(it => entry.apply(edit it.settings))
}

task save_typed_on_leaving {
  loop {
    await Window.wait_for(["pagehide"])
    save_typed()
  }
}

// Another tab may take the battery away, and a field that's removed is never left.
task save_hidden_charge_current {
  run while saved.plan.settings.battery is none and @typed is some(:charge_amps(_))

  save_typed()
}

pub fn choose_battery(chosen: Battery?) { saved.change(it => it.settings.battery = chosen) }

pub fn choose_tool(chosen: Tool) {
  @tool = chosen
  @picked = none
}

// Someone who picks a shade means to paint with it.
pub fn choose_shade(chosen: Shade) {
  @shade = chosen
  if @tool != :rope { choose_tool(:brush) }
}

pub fn toggle_wide() { @is_wide = not @is_wide }

pub fn begin(square: Square) {
  // A finger leaves the focus in a field, so nothing else would finish what's been typed there.
  save_typed()
  @cursor = square
  paint = Paint { time: viewing.time, shade: @shade, is_wide: @is_wide }
  purpose: Purpose = match @tool {
    :rope => :straight(paint)
    :brush => :freehand(paint)
    :erase => :freehand(Paint { ..paint, shade: :clear })
    :panels => {
      layout = saved.plan.layout
      @picked = layout.panel_at(square).map(index => layout.panels[index])
      :carry(@picked else return)
    }
  }

  @gesture = Gesture(purpose, square)
}

pub fn point_at(square: Square) {
  if @cursor == square { return }
  @cursor = square
  if edit @gesture is some(drag) { drag.move_to(square) }
}

// For the keyboard, the cursor starts in the middle of the roof and stays on it.
pub fn step_cursor(dx: Int, dy: Int) {
  from = @cursor else roof.middle
  point_at(Square {
    x: (from.x + dx).clamp(0, roof.length - 1),
    y: (from.y + dy).clamp(0, roof.width - 1),
  })
}

pub fn press_or_release() {
  if @is_dragging { finish() } else { begin(@cursor else roof.middle) }
}

pub fn point_away() {
  if not @is_dragging { @cursor = none }
}

pub fn finish() {
  drag = @gesture.take() else return
  @picked = saved.change(it => drag.apply(edit it))
}

pub fn cancel() { @gesture = none }

pub fn clear_shade() {
  saved.change(it => it.paint(viewing.time, roof.whole.squares(), :clear))
}

// Returns false if there's no room.
pub fn add_panel(model: Model) -> Bool {
  added = saved.plan.layout.place_for(model) else return false
  @picked = added
  saved.change(it => it.layout.add(added))
}

// Returns false if there's no room.
pub fn turn_selected() -> Bool {
  was = @selected else return true
  @picked = saved.change(it => it.layout.exchange(was, was.turned())) else return false
  true
}

pub fn relabel_selected(rating: Rating) {
  was = @selected else return
  @picked = saved.change(it => it.layout.exchange(was, Panel { ..was, rating }))
}

pub fn remove_selected() {
  unwanted = @picked.take() else return
  saved.change(it => it.layout.remove(unwanted))
}
