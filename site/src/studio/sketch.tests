import math

fn stroke(tool: Tool, spots: [(F64, F64)]) -> Stroke {
  Stroke { tool, spots: spots.map(((x, y)) => Spot.near(Point { x, y })) }
}

test "a sketch is anchored by the square around its ink" {
  // The brush reaches 6 units past each end, so the ink is 12 wide and 72 tall.
  upright = Sketch { strokes: [stroke(:brush, [(40.0, -70.0), (40.0, -10.0)])] }
  expect upright.drawing(:far)?.anchors == Anchors { left_x: 4.0, y: -40.0, gap: 72.0 }
}

test "ink that's been erased doesn't count" {
  dot = stroke(:brush, [(50.0, 50.0)])
  strokes: List<Stroke> = [stroke(:brush, [(-60.0, 0.0)]), dot, stroke(:eraser, [(-60.0, 0.0)])]
  expect Sketch { strokes }.drawing(:far)?.anchors == Anchors { left_x: 44.0, y: 50.0, gap: 12.0 }
  expect Sketch { strokes: [dot, stroke(:eraser, [(50.0, 50.0)])] }.drawing(:far) is none
  expect Sketch {}.drawing(:far) is none
}

test "ink that strayed off the pad stays out of sight" {
  across = Sketch { strokes: [stroke(:brush, [(-9000.0, 0.0), (300.0, 0.0)])] }
  drawing = across.drawing(:far) else panic("it's blank")
  picture = raster.render(drawing.aligned(common_anchors), 200)
  expect picture.at(22, 100) == 0.0 and picture.at(17, 100) == 1.0 and picture.at(182, 100) == 1.0
}

// The middle and the length of the stretch that some pixels cover, in the frame's units.
fn extent(places: [Int]) -> (F64, F64) {
  first = places.min() else panic("the ink was lost")
  last = places.max() else panic("the ink was lost")
  (F64(first + last + 1) / 2.0 - 100.0, F64(last + 1 - first))
}

fn expect_to_fit(sketch: Sketch) {
  drawing = sketch.drawing(:far) else return
  tones = raster.render(drawing.aligned(common_anchors), 200).tones
  inked = List.filled_by(tones.size, i => i).filter(i => tones[i] < 0.9)
  (x, width) = extent(inked.map(i => i % 200))
  (y, height) = extent(inked.map(i => i / 200))

  // The ink was found to within one of the sketch's own units.
  unit = 1.0 + 160.0 / drawing.anchors.gap
  expect max(width, height).is_near(160.0, 2.0 * unit)
  expect x.is_near(0.0, unit) and y.is_near(0.0, unit)
}

test "any sketch with ink is centered, and fills four fifths of the frame" (
  spots: List<(i8, i8)>,
  tool: Tool,
) {
  expect_to_fit(Sketch { strokes: [stroke(tool, spots.map(((x, y)) => (F64(x), F64(y))))] })
}

test "a stroke that thins to a sliver along the pad's edge still fits" {
  expect_to_fit(Sketch { strokes: [stroke(:brush, [(-107.0, 0.0), (-98.0, 90.0)])] })
}

test "strokes that graze the pad's edge at any slant still fit" {
  from = F64(each(-110..-99))
  to = F64(each(-108..-92))
  expect_to_fit(Sketch {
    strokes: [stroke(each(Tool.pen, Tool.brush), [(from, -70.0), (to, 85.0)])],
  })
}

// The width of the line once the sketch is aligned, as a multiple of its width on the pad.
fn growth(tool: Tool, side: Side, length: F64) -> F64 {
  level = Sketch { strokes: [stroke(tool, [(-length / 2.0, 0.0), (length / 2.0, 0.0)])] }
  drawing = level.drawing(side) else panic("it's blank")
  picture = raster.render(drawing.aligned(common_anchors), 400)
  math.sum(List.filled_by(400, y => 1.0 - picture.at(200, y))) / 2.0 / tool.width
}

test "only a pen line on the near pad stops thickening as it's enlarged" {
  expect growth(:pen, :near, 38.0).is_near(1.5, 0.02)
  expect growth(:pen, :near, 126.0).is_near(1.25, 0.02)
  expect growth(:pen, :near, 198.0).is_near(0.8, 0.02)
  expect growth(:pen, :far, 38.0).is_near(4.0, 0.02)
  expect growth(:brush, :near, 28.0).is_near(4.0, 0.02)
}
