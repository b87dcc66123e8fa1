// A pair of sketches to start from: a smiling sun up close, and a skull from afar.
import math { tau }
import ../creatures/curve
import ../picture/drawing { Point }
import ./pins { Pins }
import ./sketch { Sketch, Sketches, Spot, Stroke, Tool }

pub fn sketches() -> Sketches { Sketches { near: sun(), far: skull() } }

fn sun() -> Sketch {
  face = [
    "0,-52 26,-45 45,-26 52,0 45,26 26,45 0,52 -26,45 -45,26 -52,0 -45,-26 -26,-45 0,-52",
    "-35,-10! -24,-19 -11,-9! -23,-3 -35,-10",
    "35,-10! 24,-19 11,-9! 23,-3 35,-10",
    "-23,-14 -25,-11 -23,-8 -21,-11 -23,-14",
    "23,-14 25,-11 23,-8 21,-11 23,-14",
    "-36,-24 -25,-31 -12,-27",
    "36,-24 25,-31 12,-27",
    "2,-10 -6,9! 4,12",
    "-28,17! 0,24 28,17! 15,34 0,39 -15,34 -28,17",
  ]

  strokes = face.map(path => stroke(:pen, curve.open(path))) + List.filled_by(32, ray)
  Sketch { strokes, pins: on_eyes(23.0, -11.0) }
}

fn ray(number: Int) -> Stroke {
  angle = tau * F64(number) / 32.0
  outward = Point { x: angle.cos(), y: angle.sin() }
  is_long = number % 2 == 0
  tip = outward * (if is_long { 86.0 } else { 73.0 })
  stroke(:pen, curve.bow(outward * 58.0, tip, 0.0, wave: if is_long { 0.08 } else { 0.0 }))
}

fn skull() -> Sketch {
  paths = [
    "-34,74! -38,42! -62,22 -68,-22 -44,-64 0,-78 44,-64 68,-22 62,22 38,42! 34,74! 0,78 -34,74",
    "-25,-11 -31,-8 -27,0 -16,-8 -22,-21 -36,-17 -37,-4 -27,0",
    "25,-11 31,-8 27,0 16,-8 22,-21 36,-17 37,-4 27,0",
    "0,14! -5,27! 5,27! 0,14",
    "-12,54 -12,74",
    "12,54 12,74",
  ]

  Sketch {
    strokes: paths.map(path => stroke(:brush, curve.open(path))),
    pins: on_eyes(27.0, -10.5),
  }
}

fn on_eyes(x: F64, y: F64) -> Pins { Pins { first: Spot { x: -x, y }, second: Spot { x, y } } }

fn stroke(tool: Tool, points: [Point]) -> Stroke { Stroke { tool, spots: points.map(Spot.near) } }
