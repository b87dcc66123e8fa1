import ./picture/measuring { balance_in, bands_in, tones_of }
import ./picture/raster
import ./rules/tuning
import ./studio/example
import ./studio/pins { Pins }
import ./studio/sketch { Sketch, Spot, Stroke }

test "a creature's two layers are still balanced in the bytes that go to the canvas" {
  animal = each(Animal.all)
  shown = tones_of(pixels_of(prints_of(animal).blend.value, 720), 720)
  layers = creatures.layers(animal, 720)
  expect balance_in(shown, layers).is_near(1.0, 0.02) and layers.fine.contrast() > 0.09
}

test "a creature's blend is divided at the cutoff that the tuning assumes" {
  animal = each(Animal.all)
  (near, far) = (creatures.portrait(animal, 720), creatures.portrait(animal.partner(), 720))
  bands = bands_in(prints_of(animal).blend.value, near, far)
  expect (bands.cutoff() / tuning.tested_cutoff).is_near(1.0, 0.05)
  expect (bands.lines / bands.blur).is_near(1.4 * 1.4, 0.1)
}

fn aligned_picture(sketches: Sketches, side: Side) -> Plane {
  drawing = tracing.drawing_of(sketches, side, BackingPixels {}) else panic("the sketch is blank")
  raster.render(drawing.aligned(tracing.common_anchors), 900)
}

test "her own blend is divided at the cutoff that's asked for" {
  cutoff = each(8.0, 14.0, 23.0, 36.0)
  sketches = example.sketches()
  made = blend_of(sketches, BackingPixels {}, cutoff).blend() else panic("a sketch is blank")
  bands =
    bands_in(made.picture.value, aligned_picture(sketches, :near), aligned_picture(sketches, :far))
  expect (bands.cutoff() / cutoff).is_near(1.0, 0.05)
  expect (bands.lines / bands.blur).is_near(1.9 * 1.9, 0.2)
}

fn in_pen(lines: List<List<(F64, F64)>>) -> Sketch {
  Sketch {
    strokes: lines.map(line => Stroke { tool: :pen, spots: line.map(((x, y)) => Spot { x, y }) }),
  }
}

// Clipping once left the smile with two fifths of its contrast.
test "her own layers are still balanced on the canvas, and no paler than they have to be" {
  (sun, skull) = (example.sketches().near, example.sketches().far)
  smile = in_pen([[(-40.0, -50.0)], [(40.0, -50.0)], [(-60.0, 20.0), (0.0, 60.0), (60.0, 20.0)]])
  (near, least_contrast) = each((sun, 0.08), (smile, 0.035))
  cutoff = each(8.0, 36.0)
  made = blend_of(Sketches { near, far: skull }, BackingPixels {}, cutoff).blend()
    else panic("a sketch is blank")
  layers = own_layers(Sketches { near, far: skull }, BackingPixels {}, cutoff)
    else panic("a sketch is blank")
  expect balance_in(tones_of(pixels_of(made.picture.value, 900), 900), layers).is_near(1.0, 0.05)
  expect layers.fine.contrast() > least_contrast
}

// It once left these with a sixteenth. Their blur is only a few of a byte's steps deep, so it's
// measured before it's rounded to them.
test "even two dots are balanced, on either pad" {
  dots = in_pen([[(-80.0, 0.0)], [(80.0, 0.0)]])
  sketches = each(
    Sketches { ..example.sketches(), near: dots },
    Sketches { ..example.sketches(), far: dots },
  )

  layers = own_layers(sketches, BackingPixels {}, each(8.0, 36.0)) else panic("a sketch is blank")
  expect balance_in(layers.blend(), layers).is_near(1.0, 0.05)
}

fn sparse_side_of(near: Sketch, far: Sketch, cutoff: F64) -> Side? {
  made = blend_of(Sketches { near, far }, BackingPixels {}, cutoff).blend()
    else panic("a sketch is blank")
  made.sparse_side
}

test "a pad is named only if it has paled the blend, at any tuning" {
  set_time_limit(60s)
  (sun, skull) = (example.sketches().near, example.sketches().far)
  dots = in_pen([[(-60.0, -60.0)], [(60.0, 60.0)]])
  ring =
    in_pen([List.filled_by(64, i => (70.0 * (F64(i) / 10.0).cos(), 70.0 * (F64(i) / 10.0).sin()))])
  cutoff = each(8.0, 20.0, 36.0)
  for (near, far) in [(sun, skull), (skull, sun), (ring, skull), (skull, ring)] {
    expect sparse_side_of(near, far, cutoff) is none
  }

  expect sparse_side_of(dots, skull, cutoff) == :near
    and sparse_side_of(dots, dots, cutoff) == :near

  // The widest blur spreads two dots far enough to leave the blend clear.
  expect sparse_side_of(ring, dots, cutoff) == (if cutoff == 8.0 { none } else { some(Side.far) })
}

fn two_creatures(
  near: Animal,
  far: Animal,
  near_pins: Pins = Pins {},
) -> (Sketches, BackingPixels) {
  sketches = Sketches {
    near: Sketch { backing: :creature(near), pins: near_pins },
    far: Sketch { backing: :creature(far) },
    is_pinned: true,
  }

  (sketches, BackingPixels { near: Frozen.of(backing_of(near)), far: Frozen.of(backing_of(far)) })
}

test "an eagle and a lion on the pads make the very griffin that's in Look" {
  (sketches, pixels) = two_creatures(:eagle, :lion)
  made = blend_of(sketches, pixels, tuning.tested_cutoff).blend() else panic("a pad is blank")
  var difference = copy made.picture.value
  difference.add(creatures.layers(:eagle, 900).blend(), weight: -1.0)
  expect difference.tones.all(it => it.abs() < 0.01)
}

test "a blend of backings is divided at the cutoff that's asked for, and isn't pale" {
  set_time_limit(60s)
  cutoff = each(8.0, 20.0, 36.0)
  (sketches, pixels) = two_creatures(:eagle, :lion)
  made = blend_of(sketches, pixels, cutoff).blend() else panic("a pad is blank")
  bands =
    bands_in(made.picture.value, creatures.portrait(:eagle, 900), creatures.portrait(:lion, 900))
  expect (bands.cutoff() / cutoff).is_near(1.0, 0.05) and made.sparse_side is none
}

test "a blend of backings is balanced on the canvas, however far one is shrunk, enlarged or turned" {
  set_time_limit(60s)
  (first, second) = each(
    (Spot { x: 100.0, y: 100.0 }, Spot { x: -100.0, y: -100.0 }),
    (Spot { x: -100.0, y: -90.0 }, Spot { x: -100.0, y: -100.0 }),
    (Spot { x: -40.0, y: 9.0 }, Spot { x: 30.0, y: -20.0 }),
  )

  (sketches, pixels) = two_creatures(:owl, :ram, near_pins: Pins { first, second })
  layers = own_layers(sketches, pixels, 20.0) else panic("a pad is blank")
  expect balance_in(tones_of(pixels_of(layers.blend(), 900), 900), layers).is_near(1.0, 0.05)
}
