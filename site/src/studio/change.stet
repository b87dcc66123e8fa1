// The changes that the player can make to her sketches.
import ./example
import ./sketch { Side, Sketch, Sketches, Stroke }

pub type Change = add(side: Side, stroke: Stroke) | clear(Side) | swap | try_example

pub fn sketch_on(sketches: Sketches, side: Side) -> Sketch {
  if side == :near { sketches.near } else { sketches.far }
}

pub fn Change.applied_to(self, sketches: Sketches) -> Sketches {
  // A picture keeps every stroke, on one pad or the other, unless she clears its pad.
  claim self is :clear(:near) or is_kept(sketches.near, result)
  claim self is :clear(:far) or is_kept(sketches.far, result)

  match self {
    :add(side, stroke) => {
      put(sketches, side, Sketch { strokes: sketch_on(sketches, side).strokes + [stroke] })
    }
    :clear(side) => put(sketches, side, Sketch {})
    :swap => Sketches { near: sketches.far, far: sketches.near }
    :try_example => Sketches {
      near: unless_blank(sketches.near, example.sketches().near),
      far: unless_blank(sketches.far, example.sketches().far),
    }
  }
}

// A sketch with no ink showing has nothing to lose.
spec fn is_kept(sketch: Sketch, after: Sketches) -> Bool {
  not sketch.shows_ink() or begins_with(after.near, sketch) or begins_with(after.far, sketch)
}

spec fn begins_with(later: Sketch, earlier: Sketch) -> Bool {
  earlier.strokes.size <= later.strokes.size
    and every i, stroke in earlier.strokes { identical(later.strokes[i], stroke) }
}

fn put(sketches: Sketches, side: Side, sketch: Sketch) -> Sketches {
  match side {
    :near => Sketches { ..sketches, near: sketch }
    :far => Sketches { ..sketches, far: sketch }
  }
}

fn unless_blank(hers: Sketch, stand_in: Sketch) -> Sketch {
  if hers.shows_ink() { hers } else { stand_in }
}
