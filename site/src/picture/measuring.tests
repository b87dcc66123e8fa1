// Helpers that measure a finished picture, without trusting the code that made it.
import math
import ./blend { Layers }
import ./plane { Plane }

fn covariance(a: Plane, b: Plane) -> F64 {
  count = F64(a.tones.size)
  (a_mean, b_mean) = (math.sum(a.tones) / count, math.sum(b.tones) / count)
  math.sum_of_pairs(a.tones, b.tones, (p, q) => (p - a_mean) * (q - b_mean)) / count
}

// The contrast that `layer` has in a picture, once the picture's other layer is taken out.
fn contrast_in(picture: Plane, layer: Plane, other: Plane) -> F64 {
  (covariance(picture, layer) - covariance(other, layer)) / covariance(layer, layer).sqrt()
}

// The fine layer's contrast in a picture, divided by the coarse layer's.
pub fn balance_in(picture: Plane, layers: Layers) -> F64 {
  contrast_in(picture, layers.fine, layers.coarse)
    / contrast_in(picture, layers.coarse, layers.fine)
}

// Reads a square canvas's bytes back as tones, by their red, which is 14 in ink and 255 in paper.
pub fn tones_of(pixels: [u8], side: Int) -> Plane {
  tones = List.filled_by(side * side, i => (F64(pixels[4 * i]) - 14.0) / 241.0)
  Plane { width: side, height: side, tones }
}
