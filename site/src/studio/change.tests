import ../picture/backdrop { Gray }
import ../picture/raster
import ./pins { Pins }
import ./sketch { Tool }
import ./tracing { BackingPixels }

fn dab(tool: Tool) -> Stroke { Stroke { tool, spots: [Spot { x: 0.0, y: 0.0 }] } }

test "the example fills just the pads that show no ink" {
  (sun, skull) = (example.sketches().near, example.sketches().far)
  dot = Sketch { strokes: [dab(:brush)] }
  blank = each(Sketch {}, Sketch { strokes: [dab(:brush), dab(:eraser)] })
  for (near, far, expected) in [
    (blank, blank, Sketches { near: sun, far: skull }),
    (dot, blank, Sketches { near: dot, far: skull }),
    (blank, dot, Sketches { near: sun, far: dot }),
    (dot, dot, Sketches { near: dot, far: dot }),
  ] {
    expect Change.try_example.applied_to(Sketches { near, far }) == expected
  }
}

test "there's room for the example just when it would change a pad" {
  kinds = [
    Sketch {},
    Sketch { strokes: [dab(:brush), dab(:eraser)] },
    Sketch { strokes: [dab(:brush)] },
    Sketch { backing: :creature(:owl) },
  ]

  for near in kinds {
    for far in kinds {
      sketches = Sketches { near, far, is_pinned: true }
      expect has_room_for_example(sketches) == (Change.try_example.applied_to(sketches) != sketches)
    }
  }
}

test "a pad with no backing is blank just when no ink shows, whatever its last stroke" {
  dabs =
    Tool.all.flat_map(tool => [0.0, 300.0].map(x => Stroke { tool, spots: [Spot { x, y: 0.0 }] }))
  sketch = Sketch { strokes: [dabs[each(0..6)], dabs[each(0..6)]] }
  expect is_blank(sketch) == (not shows_ink(sketch))
}

test "pins go with their picture, outlast the switch, and are reset by Clear" {
  var sketches = Sketches {}
  for change in [
    Change.set_pinned(true),
    :move_pin(:near, :first, Point { x: 5.0, y: 60.0 }),
    :add(:near, dab(:pen)),
    :swap,
    :try_example,
  ] {
    sketches = change.applied_to(sketches)
  }

  hers = Sketch { strokes: [dab(:pen)], pins: Pins { first: Spot { x: 5.0, y: 60.0 } } }
  expect sketches == Sketches { near: example.sketches().near, far: hers, is_pinned: true }
  expect Change.set_pinned(false).applied_to(sketches) == Sketches { ..sketches, is_pinned: false }
  expect Change.clear(:far).applied_to(sketches) == Sketches { ..sketches, far: Sketch {} }
}

test "a new backing keeps her strokes, resets that pad's pins, and holds the switch on" {
  moved = Pins { first: Spot { x: 5.0, y: 60.0 } }
  hers = Sketch { strokes: [dab(:pen)], pins: moved }
  var sketches = Sketches { near: hers, far: hers }
  for change in [
    Change.back(:far, :creature(:owl)), :back(:far, :creature(:ram)), :set_pinned(false),
  ] {
    sketches = change.applied_to(sketches)
  }

  backed = Sketch { strokes: [dab(:pen)], backing: :creature(:ram) }
  expect sketches == Sketches { near: hers, far: backed, is_pinned: true }
}

fn line(from_x: F64, to_x: F64) -> Stroke {
  Stroke { tool: :pen, spots: [Spot { x: from_x, y: 5.0 }, Spot { x: to_x, y: -30.0 }] }
}

fn after(changes: [Change]) -> Sketches {
  var sketches = Sketches {}
  for change in changes { sketches = change.applied_to(sketches) }

  sketches
}

test "Mirror reverses one pad's strokes and pins, even while pins are off" {
  drawn: List<Change> = [
    :add(:near, line(-60.0, 0.1)),
    :add(:far, line(-60.0, 500.0)),
    :move_pin(:far, :first, Point { x: -45.0, y: 7.0 }),
  ]

  far = Sketch {
    strokes: [line(60.0, -500.0)],
    pins: Pins { first: Spot { x: -20.0, y: -12.0 }, second: Spot { x: 45.0, y: 7.0 } },
    is_mirrored: true,
  }

  expect after(drawn + [:mirror(:far)]) == Sketches { ..after(drawn), far }
  expect after(drawn + [:mirror(:far), :mirror(:far)]) == after(drawn)
}

test "Mirror leaves a pad with nothing on it as it is" {
  pinned = Change.move_pin(:near, :first, Point { x: -45.0, y: 7.0 })
  expect after([pinned, :mirror(:near)]) == after([pinned])
}

test "a new backing, and the example, arrive the right way round on a mirrored pad" {
  owl = Change.back(:near, :creature(:owl))
  expect after([owl, :add(:near, line(-60.0, 10.0)), :mirror(:near), owl]).near
    == Sketch { strokes: [line(60.0, -10.0)], backing: :creature(:owl) }
  expect after([:add(:near, dab(:eraser)), :mirror(:near), :try_example]) == example.sketches()
}

type Act = draw(tool: Tool, from: (i8, i8), to: (i8, i8)) | back | mirror | swap

fn Act.change(self) -> Change {
  match self {
    :draw(tool, from, to) => :add(:near, Stroke { tool, spots: [spot_at(from), spot_at(to)] })
    :back => :back(:near, :creature(:owl))
    :mirror => :mirror(:near)
    :swap => :swap
  }
}

fn spot_at(place: (i8, i8)) -> Spot { Spot { x: F64(place.0), y: F64(place.1) } }

// The tones that go into the blend, where any backing is a grain that fills the pad.
fn tones_of(near: Sketch) -> List<F64> {
  grain = Gray { width: 40, height: 40, levels: List.filled_by(1600, i => u8(i * i % 251)) }
  pixels = BackingPixels { near: near.backing.map(_ => Frozen.of(grain)) }
  drawing = tracing.drawing_of(Sketches { near, is_pinned: true }, :near, pixels)
    else panic("it has no pins")
  raster.render(drawing, 40).tones
}

test "whatever came before, a new backing is whole, under just the ink that was showing" (
  acts: List<Act>,
) {
  earlier = after(acts.map(it => it.change()))
  through_ink = tones_of(Sketch { strokes: earlier.near.strokes })
  whole = tones_of(Sketch { backing: :creature(:ram) })
  for i, tone in tones_of(Change.back(:near, :creature(:ram)).applied_to(earlier).near) {
    expect tone.is_near(through_ink[i] * whole[i], 1e-9)
  }
}

test "whatever came before, the eraser paints paper over the backing that's there" (
  acts: List<Act>,
) {
  last: List<Change> = [:back(:near, :creature(:ram)), :add(:near, dab(:eraser))]
  expect tones_of(after(acts.map(it => it.change()) + last).near)[20 * 40 + 20].is_near(1.0, 1e-9)
}

test "choosing the same backing again changes nothing, unless she has erased since" {
  owl = Change.back(:near, :creature(:owl))
  drawn = [Change.add(:near, dab(:eraser)), owl, :add(:near, dab(:pen))]
  expect owl.applied_to(after(drawn)) == after(drawn)
}
