// The heavy work of making pictures, which app.stet has built as Wasm.
import ./creatures/creatures
import ./picture/backdrop { Gray }
import ./picture/blend { Layers, Recipe }
import ./picture/ink
import ./picture/plane { Plane }
import ./rules/animals { Animal }
import ./studio/paleness
import ./studio/sketch { Side, Sketches }
import ./studio/tracing { BackingPixels }

const blend_side = 720
const own_blend_side = 900
const thumbnail_side = 300

// One animal by itself, and the blend that has it in its lines, whole and in its two layers.
pub data Prints {
  portrait: Frozen<Plane>,
  blend: Frozen<Plane>,
  fine_layer: Frozen<Plane>,
  coarse_layer: Frozen<Plane>,
}

export fn prints_of(animal: Animal) -> Prints {
  claim identical(result.blend.value, creatures.layers(animal, blend_side).blend())

  layers = creatures.layers(animal, blend_side)
  Prints {
    portrait: Frozen.of(creatures.portrait(animal, thumbnail_side)),
    blend: Frozen.of(layers.blend()),
    fine_layer: Frozen.of(blend.on_middle_tone(layers.fine.shrunk(thumbnail_side))),
    coarse_layer: Frozen.of(blend.on_middle_tone(layers.coarse.shrunk(thumbnail_side))),
  }
}

export fn backing_of(animal: Animal) -> Gray { Gray.of(creatures.portrait(animal, own_blend_side)) }

// Her blend, and the pad that has paled it by having too little on it, if one has.
pub data OwnBlend { picture: Frozen<Plane>, sparse_side: Side? }

// With pins off, a pad with no ink is only waiting to be drawn on, and isn't counted as blank.
pub type Attempt = made(OwnBlend) | unmade(blank_sides: List<Side>)

pub fn Attempt.blend(self) -> OwnBlend? {
  if self is :made(it) { it } else { none }
}

export fn blend_of(sketches: Sketches, pixels: BackingPixels, cutoff: F64) -> Attempt {
  // Her blend is divided at this cutoff, with the near sketch in its lines.
  claim before blend.separate(_, _, recipe) { identical(recipe.cutoff, cutoff) }
  claim before blend.separate(lines, blur, recipe) {
    identical(some(lines), tracing.drawing_of(sketches, :near, pixels))
      and identical(some(blur), tracing.drawing_of(sketches, :far, pixels))
      and identical(recipe.anchors, tracing.meeting_place(sketches))
  }

  claim if result is :made(made) {
    any blend.separate returned layers {
      identical(made.picture.value, layers.blend())
        and made.sparse_side == paleness.sparse_side(layers)
    }
  }

  separated = own_layers(sketches, pixels, cutoff) catch blank {
    return :unmade(Side.all.filter(side => if side == :near {
      blank.is_fine
    } else {
      blank.is_coarse
    }))
  }

  layers = separated else return :unmade([])
  :made(OwnBlend { picture: Frozen.of(layers.blend()), sparse_side: paleness.sparse_side(layers) })
}

fn own_layers(sketches: Sketches, pixels: BackingPixels, cutoff: F64) -> Layers? {
  var recipe = Recipe { anchors: tracing.meeting_place(sketches), cutoff, side: own_blend_side }

  // A bare sketch has no fur or feathers to hide the other's blur, so its layers are kept farther
  // apart.
  if sketches.near.backing is none { recipe.band_gap = 1.9 }
  blend.separate(
    try tracing.drawing_of(sketches, :near, pixels),
    try tracing.drawing_of(sketches, :far, pixels),
    recipe,
  )
}

// A canvas's bytes for the picture, shrunk to `side` pixels. The browser could shrink it, but may
// skip pixels to be quick.
export fn pixels_of(picture: Plane, side: Int) -> List<u8> { ink.print(picture.shrunk(side)) }

export fn pad_pixels_of(picture: Gray) -> List<u8> {
  ink.print(picture.plane(), paper: ink.pad_paper)
}
