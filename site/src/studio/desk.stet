// The player's two sketches, which are kept in the browser, and the steps that she can undo.
import storage
import extra/undo
import widgets/toasts
import ../shelf { shelf }
import ./change { Change }
import ./sketch { Sketches }

const storage_key = "eagle-lion-sketches"

var history = undo.History<Sketches>.new(max_steps: 200)

// Older versions of the page saved them here.
live saved_before = storage.slot(storage_key, Sketches {})

live slot = storage.slot(storage_key, Sketches {}, area: :unsent)
live saved = shelf(@slot, storage_key, @saved_before.value, on.outside_change: give_way(value))

pub live sketches = @saved.value
pub live is_unsaved = @saved.is_unsaved
pub live can_undo = @history.can_undo()
pub live can_redo = @history.can_redo()

// Each of these first reads what's saved again, in case this tab has missed another's save.
// A change that `extends_step` is undone together with the one before it.
pub fn make(change: Change, extends_step: Bool = false) {
  @saved.read_again()
  next = change.applied_to(@sketches)
  if next == @sketches { return }
  if not (extends_step and @can_undo and not @can_redo) { @history.record(@sketches) }
  @saved.set(next)
}

pub fn step_back() {
  @saved.read_again()
  var restored = copy @sketches
  if @history.undo(edit restored) { @saved.set(restored) }
}

pub fn step_forward() {
  @saved.read_again()
  var restored = copy @sketches
  if @history.redo(edit restored) { @saved.set(restored) }
}

fn give_way(was_unsaved: Bool) {
  // Undoing past another tab's work would erase it.
  @history.clear()

  // She's in the other tab, so this stays until she dismisses it.
  if was_unsaved {
    message = "Another tab saved the pads, so your unsaved changes here were dropped."
    toasts.show(message, kind: :warning, duration: 0s)
  }
}
