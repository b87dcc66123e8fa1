// The player's two sketches, which are kept in the browser, and the steps that she can undo.
import storage
import widgets/toasts
import ../shelf { shelf }
import ./change { Change }
import ./sketch { Photo, SavedSketches, Side, Sketches }
import ./work { Step, Work }

const storage_key = "eagle-lion-sketches"

// Older versions of the page saved them here.
live saved_before = storage.slot<SavedSketches>(storage_key, Sketches {})

live slot = storage.slot<SavedSketches>(storage_key, Sketches {}, area: :unsent)

live saved =
  shelf<SavedSketches>(@slot, storage_key, @saved_before.value, on.outside_change: give_way(value))

var history = work.new_history()

// Her work, as far as it has really been done. Another tab can change its sketches at any time.
live settled = Work { sketches: Frozen.of(@saved.value), history: @history }

// Her steps from the first photo that's still being read onward. She sees them at once, but they're
// really taken, and saved, only when that photo is there.
var waiting = List<Step>()
var photos_chosen = 0

// The sketches that she meant those steps for.
var meant_for = Frozen.of(Sketches {})

live shown = @settled.after(@waiting)

pub live sketches = @shown.sketches.value
pub live can_undo = @shown.history.can_undo()
pub live can_redo = @shown.history.can_redo()

// A photo that's being read has words of its own.
pub live is_unsaved =
  @saved.is_unsaved or (@waiting.any(step => step is not :read(_, _)) and @sketches != @saved.value)

pub fn make(change: Change, extends_step: Bool = false) { add(:make(change, extends_step)) }
pub fn step_back() { add(:undo) }
pub fn step_forward() { add(:redo) }

// Keeps a photo's place among her steps, and returns a number for `finish_reading`.
pub fn start_reading(side: Side) -> Int {
  @photos_chosen += 1
  add(:read(side, @photos_chosen))
  @photos_chosen
}

// With no photo, it's as if she had never chosen the file.
pub fn finish_reading(number: Int, photo: Photo?) {
  @saved.read_again()
  @waiting = @waiting.filter_map(step => match step {
    :read(side, awaited) if awaited == number =>
      photo.map(it => Step.make(:back(side, :photo(it)), false))
    else => step
  })

  catch_up()
}

// This first reads what's saved again, in case this tab has missed another's save.
fn add(step: Step) {
  @saved.read_again()
  @waiting.push(step)
  catch_up()
}

// Takes the steps that have no photo to wait for.
fn catch_up() {
  while @waiting.first() is some(step) and step is not :read(_, _) {
    var done = copy @settled
    if done.apply(@waiting.remove(0)) {
      @history = done.history
      @saved.set(done.sketches.value)
    }
  }

  if not @waiting.is_empty() { @meant_for = @settled.sketches }
}

fn give_way(was_unsaved: Bool) {
  // Undoing past another tab's work would erase it.
  @history.clear()

  // Steps that are waiting go on top of that work, unless they'd take some of it away.
  theirs = @settled.sketches
  hers = replace(edit @meant_for, theirs)
  if was_unsaved or work.would_remove_unseen(@waiting, hers, theirs) {
    @waiting.clear()

    // She's in the other tab, so this stays until she dismisses it.
    message = "Another tab saved the pads, so your unsaved changes here were dropped."
    toasts.show(message, kind: :warning, duration: 0s)
  }
}
