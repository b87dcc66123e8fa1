// A picture that the player has drawn, and how it's lined up with another.
import json { Json }
import ../creatures/plate { eye_line }
import ../picture/backdrop { Gray }
import ../picture/drawing { Anchors, Drawing, Mark, Point, frame_size }
import ../picture/raster
import ../rules/animals { Animal }
import ./pins { Pins }

pub table Tool | title: Str | width: F64 | tone: F64 {
  pen          | "Pen"      | 1.8        | 0.0
  brush        | "Brush"    | 12.0       | 0.0
  eraser       | "Eraser"   | 18.0       | 1.0
}

pub type Side = near | far

// Only a thick line's edges are fine detail, so on the near pad it would turn into two hollow ones.
const most_pen_growth = 1.5

// A stroke may wander this far off the pad.
const reach = 500.0

pub type Coordinate = F64 where -reach <= it <= reach

pub data Spot { x: Coordinate, y: Coordinate }
pub data Stroke { tool: Tool, spots: List<Spot> }

// Every step that Undo keeps shares the one copy.
pub data Photo { jpeg: Frozen<List<u8>> }

// Photos that are being read have different numbers, since they may turn out to differ.
pub type Backing = creature(Animal) | photo(Photo) | being_read(number: Int)

// The strokes and the pins are kept where they show. The backing is kept as it came, and is shown
// left for right if `is_mirrored`, so that a photo is never encoded again.
pub data Sketch {
  strokes: List<Stroke> = [],
  pins: Pins = Pins {},
  backing: Backing? = none,
  is_mirrored: Bool = false,
  // This many of the strokes are older than the backing, so an eraser among them hides only ink.
  older_strokes: Size = 0,
} where older_strokes <= strokes.size

// `near` gives a blend its fine lines, and `far` gives it its blur.
pub data Sketches { near: Sketch = Sketch {}, far: Sketch = Sketch {}, is_pinned: Bool = false }
  where is_pinned or (near.backing is none and far.backing is none)

pub Sketches is Json

// A photo that's still being read is never saved.
pub type SavedSketches = Sketches
  where it.near.backing is not some(:being_read(_)) and it.far.backing is not some(:being_read(_))

// What each pad's backing looks like, if it has one.
pub data BackingPixels { near: Frozen<Gray>? = none, far: Frozen<Gray>? = none }

pub fn BackingPixels.on(self, side: Side) -> Frozen<Gray>? {
  if side == :near { @near } else { @far }
}

// A tenth of a unit is finer than anyone can see, and keeps a saved sketch small.
pub fn Spot.near(point: Point) -> Spot {
  Spot { x: point.x.round_to(1).clamp(-reach, reach), y: point.y.round_to(1).clamp(-reach, reach) }
}

pub fn Spot.point(self) -> Point { Point { x: @x, y: @y } }

pub fn Spot.mirrored(self) -> Spot { Spot { x: -@x, y: @y } }

pub fn Sketch.is_empty(self) -> Bool { @strokes.is_empty() and @backing is none }

// `is_mirrored` changes even with no backing, so that mirroring a symmetrical drawing is a step for
// Undo too.
pub fn Sketch.mirrored(self) -> Sketch {
  strokes =
    @strokes.map(stroke => Stroke { ..stroke, spots: stroke.spots.map(it => it.mirrored()) })
  Sketch { ..self, strokes, pins: @pins.mirrored(), is_mirrored: not @is_mirrored }
}

pub fn Sketches.on(self, side: Side) -> read Sketch {
  if side == :near { @near } else { @far }
}

pub fn Sketches.has_backing(self) -> Bool { @near.backing is not none or @far.backing is not none }

// Where the two pictures' anchors are brought to.
pub fn Sketches.meeting_place(self) -> Anchors {
  if @is_pinned { eye_line } else { common_anchors }
}

// Returns none if it has no anchors, which takes pins off and no ink.
pub fn Sketches.drawing(self, side: Side, pixels: BackingPixels) -> Drawing? {
  if @is_pinned { @on(side).pinned_drawing(side, pixels.on(side)) } else { @on(side).drawing(side) }
}

fn Sketch.pinned_drawing(self, side: Side, under: Frozen<Gray>?) -> Drawing {
  shown = if @is_mirrored { under.map(it => Frozen.of(it.mirrored())) } else { under }
  whole = Drawing { ..@on_pad(side), backdrop: shown.map(backdrop.centered) }
  whole.anchored_at(@pins.first.point(), @pins.second.point())
}

fn Sketch.on_pad(self, side: Side) -> Drawing {
  // Ink that strayed off the pad would otherwise come into view when the sketch is aligned.
  margin = paper_around(square(frame_size / 2.0))
  marks = List.filled_by(@strokes.size, i => @strokes[i].mark(side, i < @older_strokes))
  Drawing { marks: marks + [margin], anchors: common_anchors, background: 1.0 }
}

// Without pins, a sketch has no eyes to go by. So its anchors are the left and right of the
// smallest square that holds its ink, and aligning two sketches gives them the same center and the
// same size.
pub const common_anchors = Anchors { left_x: -80.0, y: 0.0, gap: 160.0 }

type Bounds { left: F64, right: F64, top: F64, bottom: F64 }

fn square(half: F64) -> Bounds {
  Bounds { left: -half, right: half, top: -half, bottom: half }
}

// Returns none if no ink shows, as when it has all been erased.
pub fn Sketch.drawing(self, side: Side) -> Drawing? {
  drawn = @on_pad(side)
  ink = try bounds_of_ink(drawn)
  gap = max(ink.right - ink.left, ink.bottom - ink.top)
  anchors = Anchors {
    left_x: (ink.left + ink.right - gap) / 2.0,
    y: (ink.top + ink.bottom) / 2.0,
    gap,
  }

  // A sliver that's too thin to be measured is trimmed, or it could stick out of the square.
  Drawing { ..drawn, marks: drawn.marks + [paper_around(ink.widened(1.0))], anchors }
}

// The side makes no difference until a drawing is enlarged.
pub fn Sketch.shows_ink(self) -> Bool { @drawing(:far) is not none }

fn Stroke.mark(self, side: Side, is_older: Bool) -> Mark {
  points = @spots.map(spot => spot.point())
  most_growth = if @tool == :pen and side == :near { some(most_pen_growth) } else { none }
  uncovers = @tool == :eraser and is_older
  Mark { shape: :line(@tool.width), points, tone: @tool.tone, most_growth, uncovers }
}

fn paper_around(hole: Bounds) -> Mark {
  Mark { shape: :area, points: square(2.0 * reach).outline() + hole.outline(), tone: 1.0 }
}

fn Bounds.outline(self) -> List<Point> {
  corners = [(@left, @top), (@right, @top), (@right, @bottom), (@left, @bottom), (@left, @top)]
  corners.map(((x, y)) => Point { x, y })
}

fn Bounds.widened(self, margin: F64) -> Bounds {
  Bounds {
    left: @left - margin,
    right: @right + margin,
    top: @top - margin,
    bottom: @bottom + margin,
  }
}

// This goes by the pixels, one to a unit, because the strokes don't say what the eraser has left.
fn bounds_of_ink(drawing: Drawing) -> Bounds? {
  picture = raster.render(drawing, frame_size.to_int_clamped(1, 1000))
  var columns = List<F64>(), rows = List<F64>()
  for i, tone in picture.tones {
    if tone < 0.5 {
      columns.push(F64(i % picture.width) - frame_size / 2.0)
      rows.push(F64(i / picture.width) - frame_size / 2.0)
    }
  }

  Bounds {
    left: try columns.min(),
    right: (try columns.max()) + 1.0,
    top: try rows.min(),
    bottom: (try rows.max()) + 1.0,
  }
}
