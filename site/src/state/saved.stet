// The plan, which the browser keeps, and its earlier versions.
import storage
import extra/undo
import ../rules/examples
import ../rules/planning { Plan }

var history = undo.History<Plan>.new(max_steps: 200)

// Undo would erase another tab's work, so that tab's change ends the history.
live slot = storage.slot("plan", examples.one_rope(), on.outside_change: @history.clear())

pub live plan = @slot.value
pub live is_unreadable = @slot.is_unreadable
pub live can_undo = @history.can_undo()
pub live can_redo = @history.can_redo()

// The plan with any change by another tab, even one that hasn't been heard of yet.
pub fn newest() -> Plan {
  @slot.read_again()
  @plan
}

// Saves a change as one step to undo, unless it leaves the plan as it was.
pub fn change<R: Owned>(make_change: fn(edit Plan) -> R) -> R {
  var next = newest()
  outcome = make_change(edit next)
  if next != @plan {
    @history.record(@plan)
    @slot.set(next)
  }

  outcome
}

pub fn step_back() {
  var next = newest()
  if @history.undo(edit next) { @slot.set(next) }
}

pub fn step_forward() {
  var next = newest()
  if @history.redo(edit next) { @slot.set(next) }
}
