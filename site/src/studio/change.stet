// The changes that the player can make to her sketches.
import ../picture/drawing { Point }
import ./example
import ./pins { Pin, Pins }
import ./sketch { Backing, Side, Sketch, Sketches, Spot, Stroke }
import ./tracing { shows_ink }

pub type Change =
  | add(side: Side, stroke: Stroke)
  | clear(Side)
  | swap
  | try_example
  | move_pin(side: Side, pin: Pin, goal: Point)
  | set_pinned(Bool)
  | back(side: Side, backing: Backing)
  | mirror(Side)

pub fn Change.applied_to(self, sketches: Sketches) -> Sketches {
  // A picture keeps every stroke, on one pad or the other, unless she clears its pad. If she
  // mirrors it, they're kept left for right.
  claim self is :clear(:near) | :mirror(:near) or is_kept(sketches.near, result)
  claim self is :clear(:far) | :mirror(:far) or is_kept(sketches.far, result)
  claim if self is :mirror(side) {
    are_reflected(sketches.on(side).strokes, result.on(side).strokes)
  }

  // A backing stays on its pad, or is swapped, unless she clears that pad or gives it a new one.
  claim self is :swap | :clear(:near) | :back(:near, _) or keeps_backing(sketches.near, result.near)
  claim self is :swap | :clear(:far) | :back(:far, _) or keeps_backing(sketches.far, result.far)
  claim if self is :swap {
    identical(result.near, sketches.far) and identical(result.far, sketches.near)
  }

  // Moving a pin leaves no ink, and the switch leaves both pads as they are.
  claim if self is :move_pin(_, _, _) {
    identical(result.near.strokes, sketches.near.strokes)
      and identical(result.far.strokes, sketches.far.strokes)
  }

  claim if self is :set_pinned(_) {
    identical(result.near, sketches.near) and identical(result.far, sketches.far)
  }

  // Mirroring one pad never changes the other, nor the switch.
  claim if self is :mirror(:near) {
    identical(result, Sketches { ..sketches, near: result.near })
  }

  claim if self is :mirror(:far) { identical(result, Sketches { ..sketches, far: result.far }) }

  // On a pad with anything on it, the backing turns with the strokes, and so do the pins.
  claim if self is :mirror(side) and has_picture(sketches.on(side)) {
    result.on(side).is_mirrored != sketches.on(side).is_mirrored
      and is_across(sketches.on(side).pins.first, result.on(side).pins.second)
      and is_across(sketches.on(side).pins.second, result.on(side).pins.first)
  }

  // A new backing arrives the right way round, and leaves her strokes where they show.
  claim if self is :back(side, _) {
    not result.on(side).is_mirrored
      and identical(result.on(side).strokes, sketches.on(side).strokes)
  }

  // All her erasing is older than a new backing, and no stroke that she adds is.
  claim if self is :back(side, _) {
    every i, stroke in result.on(side).strokes {
      stroke.tool != :eraser or i < result.on(side).older_strokes
    }
  }

  claim if self is :add(side, _) {
    result.on(side).older_strokes == sketches.on(side).older_strokes
  }

  // Only the switch itself turns pins off.
  claim self is :set_pinned(false) or result.is_pinned or not sketches.is_pinned

  match self {
    :add(side, stroke) => {
      hers = sketches.on(side)
      put(sketches, side, Sketch { ..hers, strokes: hers.strokes + [stroke] })
    }
    :clear(side) => put(sketches, side, Sketch {})
    :swap => Sketches { ..sketches, near: sketches.far, far: sketches.near }
    :try_example => Sketches {
      ..sketches,
      near: unless_blank(sketches.near, example.sketches().near),
      far: unless_blank(sketches.far, example.sketches().far),
    }
    :move_pin(side, pin, goal) => {
      hers = sketches.on(side)
      put(sketches, side, Sketch { ..hers, pins: hers.pins.moved(pin, goal) })
    }
    :set_pinned(is_on) => Sketches { ..sketches, is_pinned: is_on or sketches.has_backing() }
    :back(side, backing) => {
      // Counting only as far as the last eraser keeps the same backing again from being a change.
      hers = sketches.on(side)
      older_strokes = (hers.strokes.find_last_where(it => it.tool == :eraser) else -1) + 1
      backed = Sketch { ..hers, pins: Pins {}, backing, is_mirrored: false, older_strokes }
      put(Sketches { ..sketches, is_pinned: true }, side, backed)
    }
    :mirror(side) => {
      hers = sketches.on(side)
      if hers.is_empty() { sketches } else { put(sketches, side, hers.mirrored()) }
    }
  }
}

pub proof fn mirroring_twice_changes_nothing(sketches: Sketches, side: Side) {
  claim if Change.mirror(side).applied_to(sketches) returns once {
    if Change.mirror(side).applied_to(once) returns twice { identical(twice, sketches) }
  }
}

spec fn has_picture(sketch: Sketch) -> Bool {
  sketch.strokes.size > 0 or sketch.backing is not none
}

// A sketch with no ink showing has nothing to lose.
spec fn is_kept(sketch: Sketch, after: Sketches) -> Bool {
  not shows_ink(sketch) or begins_with(after.near, sketch) or begins_with(after.far, sketch)
}

spec fn keeps_backing(earlier: Sketch, later: Sketch) -> Bool {
  identical(later.backing, earlier.backing)
}

spec fn begins_with(later: Sketch, earlier: Sketch) -> Bool {
  earlier.strokes.size <= later.strokes.size
    and every i, stroke in earlier.strokes { identical(later.strokes[i], stroke) }
}

spec fn are_reflected(earlier: [Stroke], later: [Stroke]) -> Bool {
  later.size == earlier.size and every i, stroke in earlier {
    later[i].tool == stroke.tool
      and later[i].spots.size == stroke.spots.size
      and every j, spot in stroke.spots { is_across(spot, later[i].spots[j]) }
  }
}

spec fn is_across(a: Spot, b: Spot) -> Bool { b.x == -a.x and b.y == a.y }

fn put(sketches: Sketches, side: Side, sketch: Sketch) -> Sketches {
  match side {
    :near => Sketches { ..sketches, near: sketch }
    :far => Sketches { ..sketches, far: sketch }
  }
}

fn unless_blank(hers: Sketch, replacement: Sketch) -> Sketch {
  if is_blank(hers) { replacement } else { hers }
}

// This is asked after each stroke until there's a blend, so it looks for ink only if it has to.
pub fn has_room_for_example(sketches: Sketches) -> Bool {
  sketches.near.is_empty()
    or sketches.far.is_empty()
    or is_blank(sketches.near)
    or is_blank(sketches.far)
}

// Nothing lies over the last stroke, so that alone usually settles it, however crowded the pad is.
fn is_blank(sketch: Sketch) -> Bool {
  if sketch.backing is not none { return false }
  if sketch.strokes.last() is some(last) and shows_ink(Sketch { strokes: [last] }) { return false }
  not shows_ink(sketch)
}
