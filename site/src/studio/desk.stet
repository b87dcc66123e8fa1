// The player's two sketches, which are kept in the browser, and the steps that she can undo.
import storage
import extra/undo
import ./example
import ./sketch { Sketch, Sketches, Stroke }

pub type Side = near | far

var history = undo.History<Sketches>.new(max_steps: 200)

// Undoing past another tab's work would erase it.
live saved = storage.slot("eagle-lion-sketches", Sketches {}, on.outside_change: @history.clear())

pub live sketches = @saved.value
pub live can_undo = @history.can_undo()
pub live can_redo = @history.can_redo()

pub fn sketch_on(side: Side) -> Sketch {
  if side == :near { @sketches.near } else { @sketches.far }
}

pub fn add_stroke(side: Side, stroke: Stroke) {
  put(side, Sketch { strokes: sketch_on(side).strokes + [stroke] })
}

pub fn clear(side: Side) { put(side, Sketch {}) }

pub fn swap() {
  change_to(Sketches { near: @sketches.far, far: @sketches.near })
}

pub fn load_example() { change_to(example.sketches()) }

fn put(side: Side, sketch: Sketch) {
  change_to(match side {
    :near => Sketches { ..@sketches, near: sketch }
    :far => Sketches { ..@sketches, far: sketch }
  })
}

fn change_to(next: Sketches) {
  if next == @sketches { return }
  @history.record(@sketches)
  @saved.set(next)
}

pub fn step_back() {
  var restored = copy @sketches
  if @history.undo(edit restored) { @saved.set(restored) }
}

pub fn step_forward() {
  var restored = copy @sketches
  if @history.redo(edit restored) { @saved.set(restored) }
}
