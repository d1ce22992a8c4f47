// The painting tools, Undo and saving, against a plain model that shares no code with them.
import random
import test_tabs { BrowserTab }
import ../helpers { drag, hold, open_plan, stored_text, text_of, wide }

// A drag goes `reach` squares forward from (x, y), and then as far to starboard.
data Stroke { x: Int, y: Int, reach: Int }

type Step =
  | tool(Text)
  | shade(Text)
  | time(Int)
  | wide
  | stroke(Stroke)
  | called_off(Stroke)
  | clear
  | undo
  | redo
  | reload

const times: List<Text> = ["Morning", "Noon", "Afternoon"]

// `marks` has the three times' squares as they're saved, a row at a time.
data Sketch {
  marks: List<Text> = List.filled(3 * 504, "."),
  past: List<List<Text>> = [],
  future: List<List<Text>> = [],
  tool: Text = "Brush",
  shade: Text = "Medium",
  time: Int = 1,
  is_wide: Bool = false,
}

fn Sketch.mark(edit self, mark: Str, is_covered: fn(Int, Int) -> Bool) {
  before = copy @marks
  for i in 0..504 {
    if is_covered(i % 28, i / 28) { @marks[@time * 504 + i] = mark }
  }

  if @marks == before { return }
  @past.push(before)
  @future.clear()
}

table mark_of(tool: Str, shade: Str) -> Str {
  "Erase" | _        => "."
  _       | "Light"  => "-"
  _       | "Medium" => "+"
  _       | _        => "#"
}

fn Sketch.draw(edit self, stroke: Stroke) {
  Stroke { x, y, reach } = stroke
  var path = List<(Int, Int)>()
  for n in 0..=reach {
    if @tool == "Rope" {
      path.push((x + n, y + n))
    } else {
      path.extend([(x + n, y), (x + reach, y + n)])
    }
  }

  spread = if @is_wide { 1 } else { 0 }
  mark: Text = mark_of(@tool, @shade)
  @mark(
    mark,
    (column, row) => path.any(at => max((at.0 - column).abs(), (at.1 - row).abs()) <= spread),
  )
}

fn Stroke.corners(self) -> List<(Int, Int)> {
  [(@x, @y), (@x + @reach, @y), (@x + @reach, @y + @reach)]
}

fn take_step(tab: BrowserTab, edit sketch: Sketch, step: Step) {
  match step {
    :tool(name) => {
      tab.click(name)
      sketch.tool = name
    }
    :shade(name) => {
      tab.click(name)
      sketch.shade = name
      if sketch.tool == "Erase" { sketch.tool = "Brush" }
    }
    :time(index) => {
      tab.click(times[index])
      sketch.time = index
    }
    :wide => {
      tab.click("Wide")
      sketch.is_wide = not sketch.is_wide
    }
    :stroke(stroke) => {
      drag(tab, stroke.corners())
      sketch.draw(stroke)
    }
    :called_off(stroke) => {
      hold(tab, stroke.corners())
      tab.press("escape")
      tab.pointer_up()
    }
    :clear => if sketch.marks[sketch.time * 504..][..504].any(mark => mark != ".") {
      tab.click("Clear {times[sketch.time].lower_ascii()}")
      sketch.mark(".", (_, _) => true)
    }
    :undo => if sketch.past.pop() is some(marks) {
      tab.click("Undo")
      sketch.future.push(replace(edit sketch.marks, marks))
    }
    :redo => if sketch.future.pop() is some(marks) {
      tab.click("Redo")
      sketch.past.push(replace(edit sketch.marks, marks))
    }
    :reload => {
      tab.reload()
      sketch = Sketch { marks: sketch.marks }
    }
  }
}

// Every kind of step in a random order, with a stroke to show what each has changed. Some of the
// strokes run off the roof.
fn shuffled_steps(seed: u32) -> List<Step> {
  var dice = random.new(seed)
  var groups: List<List<Step>> = [
    [:tool("Rope")],
    [:tool("Brush")],
    [:tool("Erase")],
    [:shade("Light")],
    [:shade("Medium")],
    [:shade("Deep")],
    [:time(0)],
    [:time(1)],
    [:time(2)],
    [:wide],
    [:wide],
    [:clear],
    [:undo],
    [:undo, :undo, :redo],
    [:reload],
    [:called_off(Stroke { x: 5, y: 5, reach: 3 })],
  ]
  dice.shuffle(edit groups)

  var steps = List<Step>()
  for group in groups {
    steps.extend(group)
    steps.push(:stroke(Stroke { x: dice.below(26), y: dice.below(16), reach: dice.below(7) }))
  }

  steps
}

test "what's saved after each step is what a plain model paints" with test_tabs {
  set_time_limit(120s)
  tab = open_plan(Plan {})
  var sketch = Sketch {}
  for step in shuffled_steps(each(1, 2, 3)) {
    take_step(tab, edit sketch, step)
    shadows = sketch.marks.chunks(504).map(marks => marks.join("")).join(`","`)
    expect stored_text(tab)?.contains(shadows) == true
    expect tab.is_disabled("Undo") == sketch.past.is_empty()
    expect tab.is_disabled("Redo") == sketch.future.is_empty()
    expect tab.is_checked("Wide") == sketch.is_wide
    expect text_of(tab, ".toolbar [aria-pressed=true]")
      == if sketch.tool == "Erase" { "Erase" } else { "{sketch.tool} | {sketch.shade}" }
  }
}
