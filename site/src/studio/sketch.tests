fn stroke(tool: Tool, spots: [(F64, F64)]) -> Stroke {
  Stroke { tool, spots: spots.map(((x, y)) => Spot.near(Point { x, y })) }
}

test "a sketch is anchored by the square around its ink" {
  // The brush reaches 6 units past each end, so the ink is 12 wide and 72 tall.
  upright = Sketch { strokes: [stroke(:brush, [(40.0, -70.0), (40.0, -10.0)])] }
  expect upright.drawing()?.anchors == Anchors { left_x: 4.0, y: -40.0, gap: 72.0 }
}

test "ink that's been erased doesn't count" {
  dot = stroke(:brush, [(50.0, 50.0)])
  strokes: List<Stroke> = [stroke(:brush, [(-60.0, 0.0)]), dot, stroke(:eraser, [(-60.0, 0.0)])]
  expect Sketch { strokes }.drawing()?.anchors == Anchors { left_x: 44.0, y: 50.0, gap: 12.0 }
  expect Sketch { strokes: [dot, stroke(:eraser, [(50.0, 50.0)])] }.drawing() is none
  expect Sketch {}.drawing() is none
}

test "ink that strayed off the pad stays out of sight" {
  across = Sketch { strokes: [stroke(:brush, [(-9000.0, 0.0), (300.0, 0.0)])] }
  drawing = across.drawing() else panic("it's blank")
  picture = raster.render(drawing.aligned(common_anchors), 200)
  expect picture.at(22, 100) == 0.0 and picture.at(17, 100) == 1.0 and picture.at(182, 100) == 1.0
}

test "any sketch with ink is centered, and fills four fifths of the frame" (
  spots: List<(i8, i8)>,
  tool: Tool,
) {
  sketch = Sketch { strokes: [stroke(tool, spots.map(((x, y)) => (F64(x), F64(y))))] }
  drawing = sketch.drawing() else return
  ink = anchors_of_ink(drawing.aligned(common_anchors)) else panic("the ink was lost")

  // The ink was found to within one of the sketch's own units.
  unit = 1.0 + 160.0 / drawing.anchors.gap
  expect ink.gap.is_near(160.0, 2.0 * unit)
  expect (ink.left_x + ink.gap / 2.0).is_near(0.0, unit) and ink.y.is_near(0.0, unit)
}
