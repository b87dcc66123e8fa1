// What's on the player's two pads, as it's saved.
import json { Json }
import ../picture/drawing { Point }
import ../rules/animals { Animal }
import ./pins { Pins }

pub table Tool | title: Str | width: F64 | tone: F64 {
  pen          | "Pen"      | 1.8        | 0.0
  brush        | "Brush"    | 12.0       | 0.0
  eraser       | "Eraser"   | 18.0       | 1.0
}

pub type Side = near | far

// A stroke may wander this far off the pad.
pub const reach = 500.0

pub type Coordinate = F64 where -reach <= it <= reach

pub data Spot { x: Coordinate, y: Coordinate }
pub data Stroke { tool: Tool, spots: List<Spot> }

// Every step that Undo keeps shares the one copy.
pub data Photo { jpeg: Frozen<List<u8>> }

// Photos that are being read have different numbers, since they may turn out to differ.
pub type Backing = creature(Animal) | photo(Photo) | being_read(number: Int)

// The strokes and the pins are kept where they show. The backing is kept as it came, and is shown
// left for right if `is_mirrored`, so that a photo is never encoded again.
pub data Sketch {
  strokes: List<Stroke> = [],
  pins: Pins = Pins {},
  backing: Backing? = none,
  is_mirrored: Bool = false,
  // This counts the strokes as far as the last eraser that's older than the backing. An eraser
  // among them hides only ink, and any later one paints paper.
  older_strokes: Size = 0,
} where older_strokes <= strokes.size

// `near` gives a blend its fine lines, and `far` gives it its blur.
pub data Sketches { near: Sketch = Sketch {}, far: Sketch = Sketch {}, is_pinned: Bool = false }
  where is_pinned or (near.backing is none and far.backing is none)

pub Sketches is Json

// A photo that's still being read is never saved.
pub type SavedSketches = Sketches
  where it.near.backing is not some(:being_read(_)) and it.far.backing is not some(:being_read(_))

// A tenth of a unit is finer than anyone can see, and keeps a saved sketch small.
pub fn Spot.near(point: Point) -> Spot {
  Spot { x: point.x.round_to(1).clamp(-reach, reach), y: point.y.round_to(1).clamp(-reach, reach) }
}

pub fn Spot.point(self) -> Point { Point { x: @x, y: @y } }

pub fn Spot.mirrored(self) -> Spot { Spot { x: -@x, y: @y } }

pub fn Sketch.is_empty(self) -> Bool { @strokes.is_empty() and @backing is none }

// `is_mirrored` changes even with no backing, so that mirroring a symmetrical drawing is a step for
// Undo too.
pub fn Sketch.mirrored(self) -> Sketch {
  strokes =
    @strokes.map(stroke => Stroke { ..stroke, spots: stroke.spots.map(it => it.mirrored()) })
  Sketch { ..self, strokes, pins: @pins.mirrored(), is_mirrored: not @is_mirrored }
}

pub fn Sketches.on(self, side: Side) -> read Sketch {
  if side == :near { @near } else { @far }
}

pub fn Sketches.has_backing(self) -> Bool { @near.backing is not none or @far.backing is not none }
