import ./drawing { Mark, Point, Shape }
import ./measuring { balance_in }

const anchors = Anchors { left_x: -50.0, y: 0.0, gap: 100.0 }
const recipe = Recipe { anchors, cutoff: 16.0, side: 100 }

// A dot on each anchor.
fn two_dots(at: Anchors, width: F64, tone: F64 = 0.0) -> Drawing {
  marks = [at.left(), at.right()].map(point => Mark { shape: :line(width), points: [point], tone })
  Drawing { marks, anchors: at, background: 1.0 }
}

fn layers_of(fine: Drawing, coarse: Drawing) -> Layers { separate(fine, coarse, recipe) }

test "a faint drawing and a bold one come out with the same contrast" {
  layers = layers_of(two_dots(anchors, 60.0, tone: 0.98), two_dots(anchors, 60.0))
  expect layers.fine.contrast().is_near(layers.coarse.contrast(), 1e-9)
  expect layers.fine.contrast() > 0.05
  expect layers.blend().mean().is_near(middle_tone, 0.01)
}

test "two faint specks are made as dark as ink, and the blur is paled to match them" {
  layers = layers_of(two_dots(anchors, 4.0, tone: 0.98), two_dots(anchors, 60.0))
  expect layers.fine.contrast().is_near(layers.coarse.contrast(), 1e-9)
  expect balance_in(layers.blend(), layers).is_near(1.0, 0.05)

  // The contrast is found in steps of 8%, so they may stop that far short of it.
  expect layers.blend().at(25, 50) < 0.08 * middle_tone
  expect layers.blend().mean().is_near(middle_tone, 0.01)
}

test "both layers are aligned, wherever they were drawn" {
  high = two_dots(Anchors { left_x: 10.0, y: -70.0, gap: 20.0 }, 1.0)
  wide = two_dots(Anchors { left_x: -90.0, y: 40.0, gap: 170.0 }, 8.0)
  layers = layers_of(high, wide)
  for layer in [layers.fine, layers.coarse] {
    darkest = layer.tones.min() else panic("no pixels")
    expect layer.at(25, 50).is_near(darkest, 1e-6) and layer.at(75, 50).is_near(darkest, 1e-6)
  }
}

// One mark of each shape, in a drawing that's `scale` times as large.
fn sampler(scale: F64) -> Drawing {
  marks = [Shape.area, :line(8.0 * scale), :cut(20.0 * scale)].map(shape => {
    y = if shape is :area { -60.0 } else if shape is :line(_) { 0.0 } else { 50.0 }
    points = [(-70.0, y), (0.0, y + 25.0), (70.0, y)].map(((x, low)) => Point { x, y: low } * scale)
    Mark { shape, points, tone: 0.2, opacity: 0.7, softness: 3.0 * scale }
  })

  at = Anchors { left_x: -50.0 * scale, y: 0.0, gap: 100.0 * scale }
  Drawing { marks, anchors: at, background: 0.8 }
}

test "a drawing of any size gives the same pixels once it's aligned" {
  picture = raster.render(sampler(each(0.25, 0.5, 2.0)).aligned(anchors), 100)
  expect picture == raster.render(sampler(1.0), 100)
}

test "the fine layer has a disc's edge, and the coarse layer has its mass" {
  layers = layers_of(two_dots(anchors, 60.0), two_dots(anchors, 60.0))
  expect layers.fine.at(25, 50).abs() < 0.001 and layers.fine.at(25, 35) < -0.1
  expect layers.coarse.at(25, 50) < -0.1
  expect layers.fine.shrunk(10).contrast() < 0.1 * layers.coarse.shrunk(10).contrast()
}

test "a blank drawing can't be blended" {
  blank = Drawing { marks: [], anchors, background: 1.0 }
  expect separate(blank, two_dots(anchors, 9.0), recipe) fails Blank {
    is_fine: true,
    is_coarse: false,
  }

  expect separate(two_dots(anchors, 9.0), blank, recipe) fails Blank {
    is_fine: false,
    is_coarse: true,
  }
}

fn scribble(points: [(i8, i8)], width: u8) -> Drawing {
  path = points.map(((x, y)) => Point { x: F64(x), y: F64(y) })
  Drawing { marks: [Mark { shape: :line(F64(width)), points: path }], anchors, background: 1.0 }
}

test "any two scribbles are balanced, and hardly clipped" (
  a: List<(i8, i8)>,
  a_width: u8,
  b: List<(i8, i8)>,
  b_width: u8,
) {
  small = Recipe { ..recipe, side: 40 }
  layers = separate(scribble(a, a_width), scribble(b, b_width), small) catch Blank(_) { return }
  expect layers.fine.contrast().is_near(layers.coarse.contrast(), 1e-9)
  expect layers.blend().tones.count(tone => tone <= 0.0 or tone >= 1.0) <= 16
  expect balance_in(layers.blend(), layers).is_near(1.0, 0.05)
}

test "clipping that strengthens one layer as it weakens the other counts twice" {
  (bar, dot) = (scribble([(2, 1), (25, 2)], 15), scribble([(5, 13)], 10))
  layers = separate(bar, dot, Recipe { ..recipe, side: 40 })
  expect balance_in(layers.blend(), layers).is_near(1.0, 0.05)
}
