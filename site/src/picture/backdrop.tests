import ./drawing { Anchors, Drawing, Mark }
import ./measuring { expect_dark_spot }
import ./raster

const eyes = Anchors { left_x: -20.0, y: -12.0, gap: 40.0 }

fn gray(width: Int, height: Int, level_at: fn(Int, Int) -> Int) -> Gray {
  Gray {
    width,
    height,
    levels: List.filled_by(width * height, i => u8(level_at(i % width, i / width))),
  }
}

fn pinned(picture: Gray, first: Point, second: Point, marks: List<Mark> = []) -> Plane {
  under = centered(Frozen.of(picture))
  drawing = Drawing { marks, anchors: eyes, background: 1.0, backdrop: under }
  raster.render(drawing.anchored_at(first, second).aligned(eyes), 200)
}

// The frame is twice as wide as the pad then, and a picture that fills the pad runs from 50 to 150.
fn halved(picture: Gray, marks: List<Mark> = []) -> Plane {
  pinned(picture, Point { x: -40.0, y: -24.0 }, Point { x: 40.0, y: -24.0 }, marks: marks)
}

test "a picture that fills the frame is left as it is, right to its edges" {
  picture = gray(200, 200, (x, y) => (x * x + 7 * y) % 256)
  var difference = pinned(picture, eyes.left(), eyes.right())
  difference.add(picture.plane(), weight: -1.0)
  expect difference.tones.all(it => it.abs() < 1e-6)
}

test "an L of dots comes to the same place at any slant, size and shape of picture" {
  (width, height) = each((400, 300), (300, 400))
  angle = F64(each(0..12)) * 0.55
  run = Point { x: angle.cos(), y: angle.sin() } * each(25.0, 45.0)
  first = Point { x: 4.0, y: -3.0 }
  dots = [first, first + run, first + Point { x: -run.y, y: run.x }]
  picture = gray(width, height, (x, y) => {
    place = Point { x: F64(2 * x + 1 - width), y: F64(2 * y + 1 - height) } / 4.0
    if dots.any(dot => (dot - place).length() < 4.0) { 0 } else { 128 }
  })

  moved = pinned(picture, dots[0], dots[1])
  for place in [(40.0, 44.0), (60.0, 44.0), (40.0, 64.0)] { expect_dark_spot(moved, place, 0.25) }
  expect moved.at(80, 48).is_near(0.5, 0.01)
}

test "a flat picture stays flat, wherever its edges fall" (
  a: (i8, i8),
  b: (i8, i8),
  level: u8,
  height: u8,
) {
  (first, second) = (Point { x: F64(a.0), y: F64(a.1) }, Point { x: F64(b.0), y: F64(b.1) })
  if (second - first).length() < 10.0 { return }
  expect pinned(gray(60, Int(height) + 1, (_, _) => level), first, second).contrast() < 1e-9
}

test "a picture that's dark on one side and pale on the other has no step at any edge" {
  picture = halved(gray(100, 100, (x, _) => 255 * x / 99))
  for y in 1..200 {
    for x in 1..200 {
      expect picture.at(x, y).is_near(picture.at(x - 1, y), 0.03)
      expect picture.at(x, y).is_near(picture.at(x, y - 1), 0.03)
    }
  }

  expect picture.at(10, 100).is_near(0.5, 0.01) and picture.at(75, 100).is_near(0.255, 0.01)
}

test "lines that are too fine for the frame fade, and make no false pattern" {
  stripes = gray(1200, 1200, (x, _) => if x % 7 < 3 { 0 } else { 255 })
  expect halved(stripes).contrast() < 0.01
}

fn dab(x: F64, width: F64, tone: F64) -> Mark {
  Mark { shape: :line(width), points: [Point { x }], tone }
}

test "beside a picture, ink shows even if that's black, and the eraser leaves no mark" {
  marks: List<Mark> = [dab(-80.0, 12.0, 0.0), dab(80.0, 18.0, 1.0), dab(0.0, 12.0, 1.0)]
  picture = halved(gray(50, 100, (_, _) => 0), marks: marks)
  around = picture.at(10, 10)
  expect picture.at(60, 100).is_near(around - 1.0, 1e-9)
  expect picture.at(140, 100).is_near(around, 1e-9) and picture.at(100, 100) == 1.0
}

test "a picture that's wholly erased leaves nothing" {
  expect halved(gray(50, 100, (x, y) => x + y), marks: [dab(0.0, 300.0, 1.0)]).contrast() < 1e-9
}
