import ./sketch { Spot, Tool }

fn dab(tool: Tool) -> Stroke { Stroke { tool, spots: [Spot { x: 0.0, y: 0.0 }] } }

test "the example fills just the pads that show no ink" {
  (sun, skull) = (example.sketches().near, example.sketches().far)
  dot = Sketch { strokes: [dab(:brush)] }
  blank = each(Sketch {}, Sketch { strokes: [dab(:brush), dab(:eraser)] })
  for (near, far, expected) in [
    (blank, blank, Sketches { near: sun, far: skull }),
    (dot, blank, Sketches { near: dot, far: skull }),
    (blank, dot, Sketches { near: sun, far: dot }),
    (dot, dot, Sketches { near: dot, far: dot }),
  ] {
    expect Change.try_example.applied_to(Sketches { near, far }) == expected
  }
}
