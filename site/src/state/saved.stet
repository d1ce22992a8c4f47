// The plan, which the browser keeps, and its earlier versions.
import storage
import extra/undo
import ../rules/examples
import ../rules/planning { Plan }
import ./lessons

var history = undo.History<Plan>.new(max_steps: 200)

// Only :unsent outlasts a killed browser.
live slot = storage.slot("plan", examples.one_rope(), area: :unsent, on.outside_change: give_way())

// Undo would erase another tab's work, so that tab's change ends the history. It may also have
// replaced the boat that a lesson is about.
fn give_way() {
  @history.clear()
  lessons.hide()
}

// Older pages saved the plan here, and it stands in until the first change. It isn't copied as the
// page opens, since after a crash `slot` can look empty for a moment when it has a newer plan.
live older_slot = storage.slot("plan", examples.one_rope(), area: :local)

live is_slot_empty = @slot.found is none and not @slot.is_unreadable

pub live plan = if @is_slot_empty { @older_slot.value } else { @slot.value }

pub live is_unreadable = if @is_slot_empty {
  @older_slot.is_unreadable
} else {
  @slot.is_unreadable
}

pub live can_undo = @history.can_undo()
pub live can_redo = @history.can_redo()

// The plan with any change by another tab, even one that hasn't been heard of yet.
pub fn newest() -> Plan {
  @slot.read_again()
  @older_slot.read_again()
  @plan
}

// Saves a change as one step to undo, unless it leaves the plan as it was.
pub fn change<R: Owned>(make_change: fn(edit Plan) -> R) -> R {
  var next = newest()
  outcome = make_change(edit next)
  if next != @plan {
    @history.record(@plan)
    @slot.set(next)
  }

  outcome
}

// Undo takes back a lesson as well as a step. Choosing the example that's already there shows its
// lesson and makes no step, so the lesson goes even if there's no step to undo.
pub fn step_back() {
  lessons.hide()
  var next = newest()
  if @history.undo(edit next) { @slot.set(next) }
}

// With no step to redo, the boat stays as it is, and so does its lesson.
pub fn step_forward() {
  var next = newest()
  if @history.redo(edit next) {
    lessons.hide()
    @slot.set(next)
  }
}
