// Blends the fine lines of one drawing with the blur of another.
import math { pi }
import ./drawing { Anchors, Drawing }
import ./plane { Plane }
import ./raster

// The tone that the two layers are added to.
pub const middle_tone = 0.56

// Layers get the best contrast, unless too many pixels would then be darker than ink or lighter
// than paper. Those are clipped, and much of that would upset the balance.
const best_contrast = 0.15
const most_clipped_share = 0.01

// A sparse drawing has all its contrast in a few pixels, so clipping even those could lose most of
// it. This leaves a little room under the twentieth that Layers promises.
const most_lost_share = 0.045

// A layer with less contrast than this has nothing in it but rounding errors.
const blank_contrast = 1e-6

// The `cutoff` divides coarse from fine, in cycles across the picture, which is `side` pixels wide.
// Each layer stops `band_gap` times short of it, which keeps their details from mixing.
pub data Recipe { anchors: Anchors, cutoff: F64, side: Int, band_gap: F64 = 1.4 }

// The two layers of a blend. Their tones are differences from the middle tone.
pub type Layers { pub readonly fine: Plane, pub readonly coarse: Plane }
  // Both layers can be seen, and neither has even a thousandth more contrast than the other.
  claim @fine.contrast() > 0.0 and @coarse.contrast() > 0.0
  claim @fine.contrast() <= 1.001 * @coarse.contrast()
  claim @coarse.contrast() <= 1.001 * @fine.contrast()
  // When they're added, clipping changes their two contrasts by at most a twentieth in all.
  claim clipping(@fine, @coarse).lost_share <= 0.05

fn is_balanced(a: F64, b: F64) -> Bool { a > 0.0 and b > 0.0 and a <= 1.001 * b and b <= 1.001 * a }

// Which of the two layers have nothing in them.
pub data Blank { is_fine: Bool, is_coarse: Bool }

// Pairs are aligned and balanced for contrast before blending. The claims here cover the aligning,
// and those of Layers the balance.
//
// Fails if either drawing leaves its layer blank, since there's then nothing to balance.
pub fn separate(fine_drawing: Drawing, coarse_drawing: Drawing, recipe: Recipe) -> Layers {
  // A drawing becomes pixels only after it has been aligned to the anchors that both share.
  claim before raster.render(drawing, _) { identical(drawing.anchors, recipe.anchors) }

  // It got those anchors by being moved, and not by being given them.
  claim before raster.render(drawing, _) {
    identical(drawing, fine_drawing.aligned(recipe.anchors))
      or identical(drawing, coarse_drawing.aligned(recipe.anchors))
  }

  sharp = raster.render(fine_drawing.aligned(recipe.anchors), recipe.side)
  soft = raster.render(coarse_drawing.aligned(recipe.anchors), recipe.side)
  fine_band = high_pass(sharp, recipe.cutoff * recipe.band_gap)
  coarse_band = low_pass(soft, recipe.cutoff / recipe.band_gap)
  balance(fine_band, coarse_band)
}

// Keeps what's broader than `cycles` across the picture. Stripes of just that width are halved.
fn low_pass(picture: Plane, cycles: F64) -> Plane {
  picture.blurred((2.0.ln() / 2.0).sqrt() / pi * F64(picture.width) / cycles)
}

// One pass leaves a ghost of the bold shapes, which would still show from far away. Two don't.
fn high_pass(picture: Plane, cycles: F64) -> Plane {
  var detail = picture
  for _ in 0..2 { detail.add(low_pass(detail, cycles), weight: -1.0) }

  detail
}

fn balance(fine_band: Plane, coarse_band: Plane) -> Layers {
  blank = Blank { is_fine: is_blank(fine_band), is_coarse: is_blank(coarse_band) }
  if blank.is_fine or blank.is_coarse { fail blank }
  unit_fine = with_contrast(fine_band, 1.0)
  unit_coarse = with_contrast(coarse_band, 1.0)
  contrast = contrast_that_fits(unit_fine, unit_coarse)
  fine = with_contrast(unit_fine, contrast)
  coarse = with_contrast(unit_coarse, contrast)
  if not is_balanced(fine.contrast(), coarse.contrast()) { panic("the layers are out of balance") }
  if not (clipping(fine, coarse).lost_share <= 0.05) { panic("too much of a layer is clipped") }
  Layers { fine, coarse }
}

fn is_blank(band: Plane) -> Bool { band.contrast() < blank_contrast }

// The same picture about a mean of zero.
fn with_contrast(picture: Plane, contrast: F64) -> Plane {
  mean = picture.mean()
  gain = contrast / picture.contrast()
  tones = picture.tones.map(tone => (tone - mean) * gain)
  Plane { width: picture.width, height: picture.height, tones }
}

fn contrast_that_fits(unit_fine: Plane, unit_coarse: Plane) -> F64 {
  var contrast = best_contrast
  while clipping(unit_fine, unit_coarse, gain: contrast).is_too_much() { contrast *= 0.92 }

  contrast
}

// The share of the pixels that are clipped, and the sum of the shares of contrast that the layers
// lose by it. One layer can gain where it opposes the other, which upsets the balance just as much.
type Clipping { pixel_share: F64, lost_share: F64 }

fn Clipping.is_too_much(self) -> Bool {
  @pixel_share > most_clipped_share or @lost_share > most_lost_share
}

// What would be clipped if the layers were multiplied by `gain`, and added to the middle tone.
fn clipping(fine: Plane, coarse: Plane, gain: F64 = 1.0) -> Clipping {
  var clipped = 0, fine_lost = 0.0, coarse_lost = 0.0, fine_whole = 0.0, coarse_whole = 0.0
  for i in 0..fine.tones.size {
    (line, blur) = (gain * fine.tones[i], gain * coarse.tones[i])
    fine_whole += line * line
    coarse_whole += blur * blur
    tone = middle_tone + line + blur
    if tone < 0.0 or tone > 1.0 {
      excess = tone - tone.clamp(0.0, 1.0)
      clipped += 1
      fine_lost += excess * line
      coarse_lost += excess * blur
    }
  }

  Clipping {
    pixel_share: F64(clipped) / F64(fine.tones.size),
    lost_share: fine_lost.abs() / fine_whole + coarse_lost.abs() / coarse_whole,
  }
}

pub fn Layers.blend(self) -> Plane {
  // Every pixel gets both layers at full strength, as far as ink and paper allow.
  claim result.width == @fine.width and result.height == @fine.height
  claim result.tones.size == @fine.tones.size
  claim every i, tone in result.tones {
    identical(tone, (middle_tone + @fine.tones[i] + @coarse.tones[i]).clamp(0.0, 1.0))
  }

  var picture = on_middle_tone(@fine)
  picture.add(@coarse)
  for edit tone in picture.tones { tone = tone.clamp(0.0, 1.0) }

  picture
}

// A layer as it would look by itself.
pub fn on_middle_tone(layer: Plane) -> Plane {
  var picture = Plane.filled(layer.width, layer.height, middle_tone)
  picture.add(layer)
  picture
}
