// The player's two sketches, which are kept in the browser, and the steps that she can undo.
import storage
import extra/undo
import ./change { Change }
import ./sketch { Sketches }

var history = undo.History<Sketches>.new(max_steps: 200)

// Only :unsent outlasts a crash. Undoing past another tab's work would erase it.
live saved = storage.slot(
  "eagle-lion-sketches",
  Sketches {},
  area: :unsent,
  on.outside_change: @history.clear(),
)

// Older versions of the page saved them here.
live saved_before = storage.slot("eagle-lion-sketches", Sketches {})

pub live sketches = @saved.found else @saved_before.value
pub live can_undo = @history.can_undo()
pub live can_redo = @history.can_redo()

// Each of these first reads the slot again, in case this tab has missed another's save.
// A change that `extends_step` is undone together with the one before it.
pub fn make(change: Change, extends_step: Bool = false) {
  @saved.read_again()
  next = change.applied_to(@sketches)
  if next == @sketches { return }
  if not (extends_step and @can_undo and not @can_redo) { @history.record(@sketches) }
  @saved.set(next)
}

pub fn step_back() {
  @saved.read_again()
  var restored = copy @sketches
  if @history.undo(edit restored) { @saved.set(restored) }
}

pub fn step_forward() {
  @saved.read_again()
  var restored = copy @sketches
  if @history.redo(edit restored) { @saved.set(restored) }
}
