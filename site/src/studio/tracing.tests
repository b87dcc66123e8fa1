import math
import ../picture/drawing { Point }
import ../picture/measuring { dark_spot_near, expect_dark_spot }
import ../picture/plane { Plane }
import ../picture/raster
import ./example
import ./pins { Pins }
import ./sketch { Spot, Tool }

fn stroke(tool: Tool, spots: [(F64, F64)]) -> Stroke {
  Stroke { tool, spots: spots.map(((x, y)) => Spot.near(Point { x, y })) }
}

test "a sketch is anchored by the square around its ink" {
  // The brush reaches 6 units past each end, so the ink is 12 wide and 72 tall.
  upright = Sketch { strokes: [stroke(:brush, [(40.0, -70.0), (40.0, -10.0)])] }
  expect anchored_by_ink(upright, :far)?.anchors == Anchors { left_x: 4.0, y: -40.0, gap: 72.0 }
}

test "ink that's been erased doesn't count" {
  dot = stroke(:brush, [(50.0, 50.0)])
  strokes: List<Stroke> = [stroke(:brush, [(-60.0, 0.0)]), dot, stroke(:eraser, [(-60.0, 0.0)])]
  expect anchored_by_ink(Sketch { strokes }, :far)?.anchors
    == Anchors { left_x: 44.0, y: 50.0, gap: 12.0 }
  expect anchored_by_ink(Sketch { strokes: [dot, stroke(:eraser, [(50.0, 50.0)])] }, :far) is none
  expect anchored_by_ink(Sketch {}, :far) is none
}

test "ink that strayed off the pad stays out of sight" {
  across = Sketch { strokes: [stroke(:brush, [(-9000.0, 0.0), (300.0, 0.0)])] }
  drawing = anchored_by_ink(across, :far) else panic("it's blank")
  picture = raster.render(drawing.aligned(common_anchors), 200)
  expect picture.at(22, 100) == 0.0 and picture.at(17, 100) == 1.0 and picture.at(182, 100) == 1.0
}

// The middle and the length of the stretch that some pixels cover, in the frame's units.
fn extent(places: [Int]) -> (F64, F64) {
  first = places.min() else panic("the ink was lost")
  last = places.max() else panic("the ink was lost")
  (F64(first + last + 1) / 2.0 - 100.0, F64(last + 1 - first))
}

fn expect_to_fit(sketch: Sketch) {
  drawing = anchored_by_ink(sketch, :far) else return
  tones = raster.render(drawing.aligned(common_anchors), 200).tones
  inked = List.filled_by(tones.size, i => i).filter(i => tones[i] < 0.9)
  (x, width) = extent(inked.map(i => i % 200))
  (y, height) = extent(inked.map(i => i / 200))

  // The ink was found to within one of the sketch's own units.
  unit = 1.0 + 160.0 / drawing.anchors.gap
  expect max(width, height).is_near(160.0, 2.0 * unit)
  expect x.is_near(0.0, unit) and y.is_near(0.0, unit)
}

test "any sketch with ink is centered, and fills four fifths of the frame" (
  spots: List<(i8, i8)>,
  tool: Tool,
) {
  expect_to_fit(Sketch { strokes: [stroke(tool, spots.map(((x, y)) => (F64(x), F64(y))))] })
}

test "a stroke that thins to a sliver along the pad's edge still fits" {
  expect_to_fit(Sketch { strokes: [stroke(:brush, [(-107.0, 0.0), (-98.0, 90.0)])] })
}

test "strokes that graze the pad's edge at any slant still fit" {
  from = F64(each(-110..-99))
  to = F64(each(-108..-92))
  expect_to_fit(Sketch {
    strokes: [stroke(each(Tool.pen, Tool.brush), [(from, -70.0), (to, 85.0)])],
  })
}

// The width of the line once the sketch is aligned, as a multiple of its width on the pad.
fn growth(tool: Tool, side: Side, length: F64) -> F64 {
  level = Sketch { strokes: [stroke(tool, [(-length / 2.0, 0.0), (length / 2.0, 0.0)])] }
  drawing = anchored_by_ink(level, side) else panic("it's blank")
  picture = raster.render(drawing.aligned(common_anchors), 400)
  math.sum(List.filled_by(400, y => 1.0 - picture.at(200, y))) / 2.0 / tool.width
}

test "only a pen line on the near pad stops thickening as it's enlarged" {
  expect growth(:pen, :near, 38.0).is_near(1.5, 0.02)
  expect growth(:pen, :near, 126.0).is_near(1.25, 0.02)
  expect growth(:pen, :near, 198.0).is_near(0.8, 0.02)
  expect growth(:pen, :far, 38.0).is_near(4.0, 0.02)
  expect growth(:brush, :near, 28.0).is_near(4.0, 0.02)
}

fn lined_up(sketches: Sketches, side: Side, pixels: Int) -> Plane {
  drawing = drawing_of(sketches, side, BackingPixels {}) else panic("it has no anchors")
  raster.render(drawing.aligned(meeting_place(sketches)), pixels)
}

test "pins at any slant and gap bring an L to the same place, the same way round" {
  angle = F64(each(0..12)) * 0.55
  gap = each(25.0, 40.0, 60.0)
  (x, y) = (gap * angle.cos(), gap * angle.sin())

  // The third dot is a quarter turn clockwise from the second, as seen from the first.
  dots = [(9.0, -7.0), (9.0 + x, -7.0 + y), (9.0 - y, -7.0 + x)].map(it => stroke(:brush, [it]))
  near = Sketch { strokes: dots, pins: Pins { first: dots[0].spots[0], second: dots[1].spots[0] } }
  picture = lined_up(Sketches { near, is_pinned: true }, :near, 200)
  for place in [(40.0, 44.0), (60.0, 44.0), (40.0, 64.0)] { expect_dark_spot(picture, place, 0.5) }
  expect dark_spot_near(picture, (40.0, 24.0), 0.99) is none

  // Each dot's radius is 6 on the pad.
  area = (1.0 - picture.mean()) * 200.0 * 200.0
  expect (area / (3.0 * math.pi * (6.0 * 40.0 / gap).powi(2))).is_near(1.0, 0.02)
}

test "with pins on too, a near pen line stops thickening, and ink off the pad stays out of sight" {
  across = stroke(:pen, [(-400.0, 0.0), (400.0, 0.0)])
  (half_gap, thickness, length) = each((5.0, 1.5 * 1.8, 200.0), (80.0, 1.8 / 4.0, 50.0))
  close = Pins { first: Spot { x: -half_gap, y: 0.0 }, second: Spot { x: half_gap, y: 0.0 } }
  sketches = Sketches { near: Sketch { strokes: [across], pins: close }, is_pinned: true }
  area = (1.0 - lined_up(sketches, :near, 900).mean()) * 200.0 * 200.0
  expect (area / (thickness * length)).is_near(1.0, 0.02)
}

test "the example's pins are on its eyes" {
  sketches = Sketches { ..example.sketches(), is_pinned: true }
  (sun, skull) = (lined_up(sketches, :near, 400), lined_up(sketches, :far, 400))
  for x in [40.0, 60.0] {
    expect_dark_spot(skull, (x, 44.0), 0.5, within: 6.5)
    expect_dark_spot(sun, (x, 44.0), 0.5, within: 1.8)
  }
}

fn expect_mirror_images(a: Plane, b: Plane) {
  for y in 0..a.height {
    for x in 0..a.width { expect a.at(x, y).is_near(b.at(a.width - 1 - x, y), 1e-6) }
  }
}

test "wherever its pins are, a mirrored picture is lined up as it was, but left for right" (
  first: (i8, i8),
  second: (i8, i8),
  spots: List<(i8, i8)>,
) {
  placed = Pins {}
    .moved(:first, Point { x: F64(first.0), y: F64(first.1) })
    .moved(:second, Point { x: F64(second.0), y: F64(second.1) })
  strokes: List<Stroke> = [stroke(:brush, spots.map(((x, y)) => (F64(x), F64(y))))]
  hers = Sketch { strokes, pins: placed, backing: :creature(:owl) }
  grain = Gray { width: 31, height: 20, levels: List.filled_by(620, i => u8(i * i % 251)) }
  pictures = [hers, hers.mirrored()].map(it => {
    drawing = anchored_by_pins(it, :near, Frozen.of(grain))
    raster.render(drawing.aligned(eye_line), 40)
  })

  expect_mirror_images(pictures[0], pictures[1])
}
