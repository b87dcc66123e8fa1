// Her sketches together with what she can undo, and the steps that she takes on the two.
import extra/undo
import ./change { Change }
import ./sketch { Backing, Side, Sketch, Sketches }

// A change that `extends_step` is undone together with the one before it. To `read` is to choose a
// photo that isn't there yet.
pub type Step =
  | make(change: Change, extends_step: Bool)
  | read(side: Side, number: Int)
  | undo
  | redo

// The sketches are frozen, so that a copy of all this is cheap.
pub data Work { sketches: Frozen<Sketches>, history: undo.History<Frozen<Sketches>> }

pub fn new_history() -> undo.History<Frozen<Sketches>> { undo.History.new(max_steps: 200) }

// Returns false if the step changes nothing.
pub fn Work.apply(edit self, step: Step) -> Bool {
  match step {
    :make(change, extends_step) => @make(change, extends_step)
    :read(side, number) => @make(:back(side, :being_read(number)), false)
    :undo => @history.undo(edit @sketches)
    :redo => @history.redo(edit @sketches)
  }
}

fn Work.make(edit self, change: Change, extends_step: Bool) -> Bool {
  next = change.applied_to(@sketches.value)
  if next == @sketches.value { return false }
  if not (extends_step and @history.can_undo() and not @history.can_redo()) {
    @history.record(@sketches)
  }

  @sketches = Frozen.of(next)
  true
}

pub fn Work.after(take self, steps: [Step]) -> Work {
  for step in steps { _ = @apply(step) }

  self
}

// Whether steps that she meant for the sketches that she had `seen` would clear or replace
// something else if they were taken on the `actual` ones.
pub fn would_remove_unseen(
  steps: [Step],
  seen: Frozen<Sketches>,
  actual: Frozen<Sketches>,
) -> Bool {
  removed_by(steps, actual) != removed_by(steps, seen)
}

type Removal = replaced(Backing?) | cleared(Sketch)

fn removed_by(steps: [Step], sketches: Frozen<Sketches>) -> List<Removal> {
  var work = Work { sketches, history: new_history() }, removals = List<Removal>()
  for step in steps {
    match step {
      :read(side, _) | :make(:back(side, _), _) =>
        removals.push(:replaced(work.sketches.on(side).backing))
      :make(:clear(side), _) => removals.push(:cleared(work.sketches.on(side)))
      else => {}
    }

    _ = work.apply(step)
  }

  removals
}
