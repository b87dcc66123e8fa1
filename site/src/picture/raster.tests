import ./drawing { Anchors, Shape }

const anchors = Anchors { left_x: -20.0, y: 0.0, gap: 40.0 }

fn mark(shape: Shape, points: [(F64, F64)]) -> Mark {
  Mark { shape, points: points.map(((x, y)) => Point { x, y }) }
}

// At this size, a pixel is one unit of the frame.
fn on_paper(marks: List<Mark>) -> Plane { render(Drawing { marks, anchors, background: 1.0 }, 200) }

fn ink(picture: Plane) -> F64 { (1.0 - picture.mean()) * F64(picture.tones.size) }

test "an area takes as much ink as its size" {
  triangle = on_paper([mark(:area, [(0.0, 0.0), (60.3, 0.0), (0.0, 40.0)])])
  expect ink(triangle).is_near(60.3 * 20.0, 1.0)
  expect triangle.at(110, 110) == 0.0 and triangle.at(90, 110) == 1.0
}

test "a line has round ends, and one point makes a dot" {
  line = on_paper([mark(:line(10.0), [(-30.0, 5.0), (0.0, 5.0), (30.0, 5.0)])])
  expect ink(line).is_near(600.0 + 25.0 * pi, 3.0)
  expect ink(on_paper([mark(:line(10.0), [(50.0, -50.0)])])).is_near(25.0 * pi, 2.0)
}

test "a cut is thick in the middle and thin at the ends" {
  cut = on_paper([mark(:cut(10.0), [(-30.0, 0.0), (0.0, 0.0), (30.0, 0.0)])])
  expect cut.at(100, 103) == 0.0 and cut.at(72, 103) == 1.0 and cut.at(127, 103) == 1.0
}

test "a soft, pale mark spreads past its edge" {
  square = mark(:area, [(-20.0, -20.0), (20.0, -20.0), (20.0, 20.0), (-20.0, 20.0)])
  picture = on_paper([Mark { ..square, softness: 3.0, opacity: 0.5 }])
  expect ink(picture).is_near(800.0, 1.0) and picture.at(122, 100) < 0.95
}

test "marks are cut off at the frame, and an empty one is nothing" {
  half_out = mark(:area, [(90.0, -110.0), (110.0, -110.0), (110.0, -90.0), (90.0, -90.0)])
  all_out = mark(:line(4.0), [(-300.0, 0.0), (-200.0, 0.0)])
  expect ink(on_paper([half_out, all_out, mark(:area, [])])).is_near(100.0, 1e-6)
}

test "a drawing that's small and off center looks the same once it's aligned" {
  large = mark(:line(8.0), [(-20.0, 0.0), (20.0, 0.0), (0.0, 60.0)])
  small = mark(:line(2.0), [(50.0, 30.0), (60.0, 30.0), (55.0, 45.0)])
  its_anchors = Anchors { left_x: 50.0, y: 30.0, gap: 10.0 }
  drawing = Drawing { marks: [small], anchors: its_anchors, background: 1.0 }
  expect render(drawing.aligned(anchors), 200) == on_paper([large])
}
