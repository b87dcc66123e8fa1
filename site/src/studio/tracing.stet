// Turns a sketch into the drawing that's blended, anchored by its pins or else by its ink.
import ../creatures/plate { eye_line }
import ../picture/backdrop { Gray }
import ../picture/bounds { Bounds }
import ../picture/drawing { Anchors, Drawing, Mark, frame_edge }
import ./sketch { Side, Sketch, Sketches, Stroke }

// Only a thick line's edges are fine detail, so on the near pad it would turn into two hollow ones.
const most_pen_growth = 1.5

// Where two sketches meet with pins off.
pub const common_anchors = Anchors { left_x: -80.0, y: 0.0, gap: 160.0 }

// What each pad's backing looks like, if it has one.
pub data BackingPixels { near: Frozen<Gray>? = none, far: Frozen<Gray>? = none }

pub fn BackingPixels.on(self, side: Side) -> Frozen<Gray>? {
  if side == :near { @near } else { @far }
}

// Where the two pictures' anchors are brought to.
pub fn meeting_place(sketches: Sketches) -> Anchors {
  if sketches.is_pinned { eye_line } else { common_anchors }
}

// Returns none if it has no anchors, which takes pins off and no ink.
pub fn drawing_of(sketches: Sketches, side: Side, pixels: BackingPixels) -> Drawing? {
  hers = sketches.on(side)
  if sketches.is_pinned {
    anchored_by_pins(hers, side, pixels.on(side))
  } else {
    anchored_by_ink(hers, side)
  }
}

fn anchored_by_pins(hers: Sketch, side: Side, under: Frozen<Gray>?) -> Drawing {
  shown = if hers.is_mirrored { under.map(it => Frozen.of(it.mirrored())) } else { under }
  whole = Drawing { ..as_on_pad(hers, side), backdrop: shown.map(backdrop.centered) }
  whole.anchored_at(hers.pins.first.point(), hers.pins.second.point())
}

// Without pins, a sketch has no eyes to go by. So it's anchored by the square around its ink, and
// aligning two sketches gives them the same center and the same size. Returns none if no ink shows,
// as when it has all been erased.
fn anchored_by_ink(hers: Sketch, side: Side) -> Drawing? {
  drawn = as_on_pad(hers, side)
  ink = try bounds.of_ink(drawn)

  // A sliver that's too thin to be measured is trimmed, or it could stick out of the square.
  Drawing { ..drawn, marks: drawn.marks + [paper_around(ink.widened(1.0))], anchors: ink.anchors() }
}

// The side makes no difference until a drawing is enlarged.
pub fn shows_ink(hers: Sketch) -> Bool { anchored_by_ink(hers, :far) is not none }

fn as_on_pad(hers: Sketch, side: Side) -> Drawing {
  // Ink that strayed off the pad would otherwise come into view when the sketch is aligned.
  margin = paper_around(bounds.square(frame_edge))
  marks =
    List.filled_by(hers.strokes.size, i => mark_of(hers.strokes[i], side, i < hers.older_strokes))
  Drawing { marks: marks + [margin], anchors: common_anchors, background: 1.0 }
}

fn mark_of(stroke: Stroke, side: Side, is_older: Bool) -> Mark {
  tool = stroke.tool
  points = stroke.spots.map(spot => spot.point())
  most_growth = if tool == :pen and side == :near { some(most_pen_growth) } else { none }
  uncovers = tool == :eraser and is_older
  Mark { shape: :line(tool.width), points, tone: tool.tone, most_growth, uncovers }
}

fn paper_around(hole: Bounds) -> Mark {
  all_around = bounds.square(2.0 * sketch.reach)
  Mark { shape: :area, points: all_around.outline() + hole.outline(), tone: 1.0 }
}
