// An engraver's plate. Every creature faces us, so only its right half is described, and each mark
// is made on both sides. Fur and feathers fall a little differently on each.
import random
import ../picture/drawing { Anchors, Drawing, Mark, Point }
import ./curve

// Where every creature's pupils go when it's aligned.
pub const eye_line = Anchors { left_x: -20.0, y: -12.0, gap: 40.0 }

pub type Plate { background: F64, marks: List<Mark> = [], pupil: Point = Point {}, rng: random.Rng }

// The background is ruled, as an engraving's is. Up close, the ruling helps to hide the blur of
// another creature that reaches past this one.
pub fn Plate.new(background: F64) -> Plate {
  var plate = Plate { background, rng: random.new(1) }
  for row in -44..=44 {
    y = 2.8 * F64(row)
    points: List<Point> = [Point { x: -130.0, y }, Point { x: 130.0, y }]
    plate.marks.push(Mark { shape: :line(0.5), points, tone: background - 0.24 })
  }

  plate
}

pub fn Plate.drawing(self) -> Drawing {
  anchors = Anchors { left_x: -@pupil.x, y: @pupil.y, gap: 2.0 * @pupil.x }
  Drawing { marks: @marks, anchors, background: @background }
}

fn Plate.add_pair(edit self, mark: Mark) {
  @marks.push(mark)
  @marks.push(Mark { ..mark, points: mark.points.map(curve.mirror) })
}

fn Plate.outline(edit self, points: [Point], width: F64) {
  if width > 0.0 { @marks.push(Mark { shape: :line(width), points }) }
}

// A shape that lies across the center line, such as a nose, with an outline that's `edge` wide.
pub fn Plate.middle(edit self, right_half: Str, tone: F64, edge: F64 = 0.0, softness: F64 = 0.0) {
  points = curve.symmetric(right_half)
  @marks.push(Mark { shape: :area, points, tone, softness })
  @outline(points, edge)
}

// A shape on each side, such as an ear.
pub fn Plate.patch(edit self, path: Str, tone: F64, edge: F64 = 0.0, softness: F64 = 0.0) {
  points = curve.closed(path)
  @add_pair(Mark { shape: :area, points, tone, softness })
  if edge > 0.0 { @add_pair(Mark { shape: :line(edge), points }) }
}

// A soft shadow along a curve, or with a pale tone, a highlight.
pub fn Plate.shade(edit self, path: Str, width: F64, opacity: F64, tone: F64 = 0.0) {
  points = curve.open(path)
  @add_pair(Mark { shape: :cut(width), points, tone, opacity, softness: width / 4.0 })
}

pub fn Plate.cut(edit self, path: Str, width: F64, tone: F64 = 0.0) {
  @add_pair(Mark { shape: :cut(width), points: curve.open(path), tone })
}

pub fn Plate.dots(edit self, centers: Str, width: F64, tone: F64 = 0.0) {
  for center in centers.words() {
    @add_pair(Mark { shape: :line(width), points: [curve.point(center)], tone })
  }
}

// Draws the eyes, and so fixes the points that the creature is aligned by.
pub fn Plate.eyes(edit self, center: Str, radius: F64, pupil_share: F64 = 0.5) {
  @pupil = curve.point(center)
  @dots(center, 2.0 * radius + 1.6)
  @dots(center, 2.0 * radius, tone: 0.9)
  @dots(center, 2.0 * radius * pupil_share)

  // The light comes from one side, so the glints aren't mirrored.
  for pupil in [@pupil, curve.mirror(@pupil)] {
    glint = pupil + Point { x: -0.3, y: -0.25 } * radius
    @marks.push(Mark { shape: :line(0.36 * radius), points: [glint], tone: 1.0 })
  }
}

// A stretch of coat, which grows from one curve toward another.
pub type Coat { roots: List<Point>, tips: List<Point> }

pub fn coat(roots: Str, tips: Str) -> Coat {
  Coat { roots: curve.open(roots), tips: curve.open(tips) }
}

fn Coat.at(self, along: F64, out: F64) -> Point {
  curve.along(@roots, along).toward(curve.along(@tips, along), out)
}

// Adds marks on the right if `side` is 1, and on the left if it's -1.
fn Plate.add_on(edit self, side: F64, marks: [Mark]) {
  for mark in marks {
    @marks.push(Mark { ..mark, points: mark.points.map(it => Point { x: side * it.x, y: it.y }) })
  }
}

fn Plate.wobble(edit self, amount: F64) -> F64 { amount * (2.0 * @rng.float() - 1.0) }

// Short hairs, scattered over a coat and lying the way that it grows.
pub fn Plate.fur(
  edit self,
  coat: Coat,
  count: Int,
  length: F64,
  tone: F64 = 0.0,
  width: F64 = 0.5,
) {
  for i in 0..count {
    for side in [1.0, -1.0] {
      along = (F64(i) + @rng.float()) / F64(count)
      middle = coat.at(along, @rng.float())
      growth = coat.at(along + @wobble(0.02), 1.0) - coat.at(along, 0.0)
      reach = growth * (length * (0.5 + @wobble(0.2)) / growth.length())
      points = curve.bow(middle - reach, middle + reach, @wobble(0.08))
      @add_on(side, [Mark { shape: :cut(width), points, tone }])
    }
  }
}

// Fills the whole stretch between a coat's two curves.
pub fn Plate.band(edit self, coat: Coat, tone: F64, edge: F64) {
  points = coat.roots + coat.tips.reversed()
  @add_pair(Mark { shape: :area, points, tone })
  @add_pair(Mark { shape: :line(edge), points })
}

// A row of round tufts of wool, each with a spiral in it.
pub fn Plate.curls(edit self, path: Str, count: Int, radius: F64, tone: F64) {
  row = curve.open(path)
  for i in 0..count {
    for side in [1.0, -1.0] {
      center = curve.along(row, (F64(i) + 0.5) / F64(count)) + Point { y: @wobble(1.5) }
      spiral = curve.spiral(center, radius, start: @wobble(3.0))
      @add_on(side, [
        Mark { shape: :line(2.0 * radius + 1.4), points: [center], tone: 0.1 },
        Mark { shape: :line(2.0 * radius), points: [center], tone },
        Mark { shape: :cut(0.8), points: spiral, tone: 0.1 },
      ])
    }
  }
}

// Evenly spaced lines right across a coat, such as the ridges of a horn.
pub fn Plate.ribs(edit self, coat: Coat, count: Int, width: F64, bend: F64 = 0.0) {
  for i in 0..count {
    along = (F64(i) + 0.5) / F64(count)
    points = curve.bow(coat.at(along, 0.0), coat.at(along, 1.0), bend)
    @add_pair(Mark { shape: :cut(width), points })
  }
}

// The look of a pointed lock of hair, or a feather. It bows by `bend`, and its tip flicks back by
// `wave`.
pub data Lock { width: F64, tone: F64, bend: F64 = 0.05, wave: F64 = 0.0 }

// A row of overlapping locks, which are laid from the last to the first.
pub fn Plate.locks(edit self, coat: Coat, count: Int, lock: Lock) {
  for i in reverse 0..count {
    for side in [1.0, -1.0] {
      along = (F64(i) + 0.5 + @wobble(0.2)) / F64(count)
      tip = coat.at(along + @wobble(0.01), 1.0 + @wobble(0.14))
      varied = Lock { ..lock, tone: lock.tone + @wobble(0.05), bend: lock.bend + @wobble(0.04) }
      @add_on(side, varied.marks(coat.at(along, 0.0), tip))
    }
  }
}

// A leaf shape that's open at its root, with strands that run to its tip.
fn Lock.marks(self, root: Point, tip: Point) -> List<Mark> {
  length = (tip - root).length()
  half_width = curve.across(tip - root) * (@width / 2.0 / length)
  strands = [-1.0, -0.45, 0.0, 0.45, 1.0].map(offset => {
    bend = @bend + 0.4 * offset * @width / length
    curve.bow(root + half_width * (0.7 * offset), tip, bend, wave: @wave)
  })

  edge = strands[0] + strands[4].reversed()[1..]
  edge_tone = max(@tone - 0.62, 0.0)
  strand_tone = if @tone < 0.4 { @tone + 0.5 } else { @tone - 0.4 }
  [Mark { shape: :area, points: edge, tone: @tone }]
    + strands[1..4].map(it => Mark { shape: :cut(0.45), points: it[1..7], tone: strand_tone })
    + [Mark { shape: :cut(0.9), points: edge, tone: edge_tone }]
}
