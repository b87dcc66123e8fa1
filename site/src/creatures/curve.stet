// Smooth curves, written as the points that they pass through.
import math { tau }
import ../picture/drawing { Point }

const points_per_span = 8

type Knot { point: Point, is_corner: Bool }

// An open curve through points such as "0,10 8,12! 15,3", where a `!` makes a sharp corner.
pub fn open(path: Str) -> List<Point> {
  knots = read_knots(path)
  last = knots.size - 1
  trace_spans(last, i => knots[i.clamp(0, last)]) + [knots[last].point]
}

// The same, but returning to where it began.
pub fn closed(path: Str) -> List<Point> { loop_through(read_knots(path)) }

// A closed curve, given its right half. That has to start and end on the center line.
pub fn symmetric(right_half: Str) -> List<Point> {
  right = read_knots(right_half)
  left = right[1..right.size - 1].reversed().map(it => Knot { ..it, point: mirror(it.point) })
  loop_through(right + left)
}

// Winds inward for nearly two turns, from the angle `start`.
pub fn spiral(center: Point, radius: F64, start: F64) -> List<Point> {
  List.filled_by(30, i => {
    angle = start + tau * F64(i) / 16.0
    center + Point { x: angle.cos(), y: angle.sin() } * (radius * (1.0 - F64(i) / 32.0))
  })
}

// An arc that bows out to one side by `bend` times its length. A `wave` makes an S of it.
pub fn bow(from: Point, to: Point, bend: F64, wave: F64 = 0.0) -> List<Point> {
  List.filled_by(9, i => {
    t = F64(i) / 8.0
    from.toward(to, t) + across(to - from) * (4.0 * bend * t * (1.0 - t) + wave * (tau * t).sin())
  })
}

// The point that's `share` of the way through a curve's knots.
pub fn along(curve: [Point], share: F64) -> Point {
  position = share.clamp(0.0, 1.0) * F64(curve.size - 1)
  i = position.to_int_clamped(0, curve.size - 2)
  curve[i].toward(curve[i + 1], position - F64(i))
}

pub fn mirror(point: Point) -> Point { Point { x: -point.x, y: point.y } }

pub fn across(direction: Point) -> Point { Point { x: direction.y, y: -direction.x } }

// Paths are only ever written in the source, so a bad one is a bug.
pub fn point(text: Str) -> Point {
  (x, some(y)) = text.cut(',') else panic("a point has no comma")
  Point { x: x.to_float() else panic("a bad x"), y: y.to_float() else panic("a bad y") }
}

fn read_knots(path: Str) -> List<Knot> {
  path.words().list().map(word => {
    Knot { point: point(word.strip_suffix("!") else word), is_corner: word.ends_with("!") }
  })
}

fn loop_through(knots: [Knot]) -> List<Point> {
  trace_spans(knots.size, i => knots[i.floor_mod(knots.size)]) + [knots[0].point]
}

// A Catmull-Rom spline, in which a corner pays no heed to the knot beyond it.
fn trace_spans(spans: Int, knot: fn(Int) -> Knot) -> List<Point> {
  var points = List<Point>()
  for i in 0..spans {
    (from, to) = (knot(i), knot(i + 1))
    chord = to.point - from.point
    leaving = if from.is_corner { chord } else { (to.point - knot(i - 1).point) / 2.0 }
    arriving = if to.is_corner { chord } else { (knot(i + 2).point - from.point) / 2.0 }
    for step in 0..points_per_span {
      t = F64(step) / F64(points_per_span)
      bulge = (leaving - chord) * (1.0 - t) - (arriving - chord) * t
      points.push(from.point + chord * t + bulge * (t * (1.0 - t)))
    }
  }

  points
}
