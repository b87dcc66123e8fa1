// A drawing is a list of marks, which can be moved and scaled before it's turned into pixels.
import ./backdrop { Backdrop }

// A picture's frame runs from -100 to 100 each way, with y pointing down.
pub const frame_size = 200.0
pub const frame_edge = frame_size / 2.0

pub data Point { x: F64 = 0.0, y: F64 = 0.0 }
pub Point is vector

pub fn Point.length(self) -> F64 { (@x * @x + @y * @y).sqrt() }

pub fn Point.toward(self, other: Point, share: F64) -> Point { self + (other - self) * share }

// An `area` is filled. A `line` keeps its width, and a `cut` swells and tapers as an engraver's
// does.
pub type Shape = area | line(width: F64) | cut(width: F64)

// A `tone` runs from 0 for ink to 1 for paper, and `softness` is how far the edge is blurred.
// However much it's enlarged, a `line` gets at most `most_growth` times as wide. A mark that
// `uncovers` brings back what lies under all the marks, in place of its `tone`.
pub data Mark {
  shape: Shape,
  points: List<Point>,
  tone: F64 = 0.0,
  opacity: F64 = 1.0,
  softness: F64 = 0.0,
  most_growth: F64? = none,
  uncovers: Bool = false,
}

// Two level points that a drawing is lined up by. In a creature, they're the pupils.
pub data Anchors { left_x: F64, y: F64, gap: F64 }
  where left_x.abs() <= 1000.0 and y.abs() <= 1000.0 and 1.0 <= gap <= 1000.0

pub fn Anchors.left(self) -> Point { Point { x: @left_x, y: @y } }
pub fn Anchors.right(self) -> Point { Point { x: @left_x + @gap, y: @y } }

pub data Drawing {
  marks: List<Mark>,
  anchors: Anchors,
  background: F64,
  backdrop: Backdrop? = none,
}

// Slides and scales the drawing until its anchors lie on `target`.
pub fn Drawing.aligned(self, target: Anchors) -> Drawing {
  claim identical(result.anchors, target) and result.marks.size == @marks.size
  claim every i, mark in @marks {
    identical(result.marks[i].points, mark.points.map(point => carry(point, @anchors, target)))
  }

  claim identical(
    result.backdrop?.top_left,
    @backdrop.map(it => carry(it.top_left, @anchors, target)),
  )
  claim identical(
    result.backdrop?.top_right,
    @backdrop.map(it => carry(it.top_right, @anchors, target)),
  )

  marks = @marks.map(mark => mark.carried(@anchors, target))
  under = @backdrop?.moved(point => carry(point, @anchors, target))
  Drawing { ..self, marks, anchors: target, backdrop: under }
}

fn Mark.carried(self, from: Anchors, to: Anchors) -> Mark {
  scale = to.gap / from.gap
  shape: Shape = match @shape {
    :area => :area
    :line(width) => :line(width * min(scale, @most_growth else scale))
    :cut(width) => :cut(width * scale)
  }

  points = @points.map(point => carry(point, from, to))
  Mark { ..self, shape, points, softness: @softness * scale }
}

fn carry(point: Point, from: Anchors, to: Anchors) -> Point {
  scale = to.gap / from.gap
  Point { x: to.left_x + (point.x - from.left_x) * scale, y: to.y + (point.y - from.y) * scale }
}

// Turns the drawing about `first` until `second` is level with it, on its right, and anchors it by
// those two.
pub fn Drawing.anchored_at(self, first: Point, second: Point) -> Drawing {
  claim identical(result.anchors, level(first, second)) and result.marks.size == @marks.size
  claim every i, mark in @marks {
    identical(result.marks[i].points, mark.points.map(point => turn(point, first, second)))
  }

  claim identical(result.backdrop?.top_left, @backdrop.map(it => turn(it.top_left, first, second)))
  claim identical(
    result.backdrop?.top_right,
    @backdrop.map(it => turn(it.top_right, first, second)),
  )

  marks = @marks.map(mark => {
    Mark { ..mark, points: mark.points.map(point => turn(point, first, second)) }
  })

  under = @backdrop?.moved(point => turn(point, first, second))
  Drawing { ..self, marks, anchors: level(first, second), backdrop: under }
}

fn level(first: Point, second: Point) -> Anchors {
  Anchors { left_x: first.x, y: first.y, gap: (second - first).length() }
}

fn turn(point: Point, first: Point, second: Point) -> Point {
  along = (second - first) / (second - first).length()
  offset = point - first
  Point {
    x: first.x + (offset.x * along.x + offset.y * along.y),
    y: first.y + (offset.y * along.x - offset.x * along.y),
  }
}

spec fn coincide(a: Point, b: Point) -> Bool {
  (a.x - b.x).abs() <= 1e-6 and (a.y - b.y).abs() <= 1e-6
}

// Whatever is drawn at the anchors ends up on the target, so two aligned creatures share their
// eyes.
pub proof fn anchors_land_on_target(from: Anchors, to: Anchors) {
  claim coincide(carry(from.left(), from, to), to.left())
  claim coincide(carry(from.right(), from, to), to.right())
}

// The anchors are level, so they say nothing of height. A square that hangs from them stays square.
pub proof fn aligning_keeps_the_shape(from: Anchors, to: Anchors) {
  claim coincide(carry(Point { x: from.left_x, y: from.y + from.gap }, from, to), Point {
    x: to.left_x,
    y: to.y + to.gap,
  })
}

// Any two points of the frame that are a twentieth of it apart can be a drawing's pins.
spec fn can_be_pins(first: Point, second: Point) -> Bool {
  first.x.abs() <= 100.0
    and first.y.abs() <= 100.0
    and second.x.abs() <= 100.0
    and second.y.abs() <= 100.0
    and (second - first).length() >= 10.0
}

// Whatever is under the pins ends up on the target, so two pinned pictures meet there.
pub proof fn pins_land_on_target(first: Point, second: Point, to: Anchors) {
  require can_be_pins(first, second)

  claim coincide(carry(turn(first, first, second), level(first, second), to), to.left())
  claim coincide(carry(turn(second, first, second), level(first, second), to), to.right())
}

// A square that hangs from the pins stays square, and on the same side of them. So nothing is
// stretched or mirrored.
pub proof fn pinning_keeps_the_shape(first: Point, second: Point, to: Anchors) {
  require can_be_pins(first, second)

  spec corner = Point { x: first.x - (second.y - first.y), y: first.y + (second.x - first.x) }
  claim coincide(carry(turn(corner, first, second), level(first, second), to), Point {
    x: to.left_x,
    y: to.y + to.gap,
  })
}
