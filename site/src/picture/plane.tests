import math { pi, tau }

// Upright stripes of contrast 1, with `cycles` of them across.
fn stripes(width: Int, height: Int, cycles: F64) -> Plane {
  tones = List.filled_by(width * height, i => {
    2.0.sqrt() * (tau * cycles * (F64(i % width) + 0.5) / F64(width)).cos()
  })

  Plane { width, height, tones }
}

test "contrast is the spread of the tones about their mean" {
  plane = Plane { width: 2, height: 2, tones: [0.2, 0.8, 0.8, 0.2] }
  expect plane.mean().is_near(0.5, 1e-12) and plane.contrast().is_near(0.3, 1e-12)
}

test "a blur fades stripes as a Gaussian does" {
  sigma = each(0.5, 1.3, 2.0, 3.7, 6.0)
  cycles = each(4.0, 10.0, 16.0)
  expected = (-2.0 * (pi * sigma * cycles / 240.0).powi(2)).exp()
  expect stripes(240, 3, cycles).blurred(sigma).contrast().is_near(expected, 0.03)
}

test "a blurred dot stays where it was, keeps its ink and spreads both ways" {
  var dot = Plane.filled(31, 21, 0.0)
  dot.tones[10 * 31 + 12] = 1.0
  blurred = dot.blurred(2.0)
  expect math.sum(blurred.tones).is_near(1.0, 1e-9)
  expect blurred.at(12, 10) == blurred.tones.max()
  expect blurred.at(14, 10).is_near(blurred.at(12, 8), 1e-9) and blurred.at(14, 10) > 0.01
}

test "a flat picture stays flat, even under a blur that's wider than it is" {
  flat = Plane.filled(5, 7, 0.4)
  for tone in flat.blurred(20.0).tones + flat.shrunk(3).tones { expect tone.is_near(0.4, 1e-9) }
}

test "shrinking keeps broad stripes, and loses fine ones without a trace" {
  expect stripes(240, 240, 3.0).shrunk(40).contrast() > 0.95
  expect stripes(240, 240, each(37.0, 55.0, 90.0)).shrunk(40).contrast() < 0.06
}

test "shrinking moves nothing, so a ramp keeps its tone at each place" {
  ramp = Plane { width: 60, height: 60, tones: List.filled_by(3600, i => F64(i % 60) + 0.5) }
  small = ramp.shrunk(10)
  for x in 1..9 { expect small.at(x, 4).is_near(6.0 * F64(x) + 3.0, 1e-9) }
}

test "shrinking to the same size changes nothing" {
  plane = Plane { width: 2, height: 2, tones: [0.1, 0.2, 0.3, 0.4] }
  expect plane.shrunk(2) == plane
}
