// Helpers that measure a finished picture, without trusting the code that made it.
import math
import ./blend { Layers }
import ./plane { Plane }

fn covariance(a: Plane, b: Plane) -> F64 {
  count = F64(a.tones.size)
  (a_mean, b_mean) = (math.sum(a.tones) / count, math.sum(b.tones) / count)
  math.sum_of_pairs(a.tones, b.tones, (p, q) => (p - a_mean) * (q - b_mean)) / count
}

// The contrast that `layer` has in a picture, once the picture's other layer is taken out.
fn contrast_in(picture: Plane, layer: Plane, other: Plane) -> F64 {
  (covariance(picture, layer) - covariance(other, layer)) / covariance(layer, layer).sqrt()
}

// The fine layer's contrast in a picture, divided by the coarse layer's.
pub fn balance_in(picture: Plane, layers: Layers) -> F64 {
  contrast_in(picture, layers.fine, layers.coarse)
    / contrast_in(picture, layers.coarse, layers.fine)
}

// Reads a square canvas's bytes back as tones, by their red, which is 14 in ink and 255 in paper.
pub fn tones_of(pixels: [u8], side: Int) -> Plane {
  tones = List.filled_by(side * side, i => (F64(pixels[4 * i]) - 14.0) / 241.0)
  Plane { width: side, height: side, tones }
}

// The middle of what's darker than `limit` `within` a place. Places are across and down, in
// hundredths of the picture.
pub fn dark_spot_near(
  picture: Plane,
  place: (F64, F64),
  limit: F64,
  within: F64 = 9.0,
) -> (F64, F64)? {
  pixel = 100.0 / F64(picture.width)
  var across = 0.0, down = 0.0, count = 0.0
  for i, tone in picture.tones {
    if tone >= limit { continue }
    (x, y) = ((F64(i % picture.width) + 0.5) * pixel, (F64(i / picture.width) + 0.5) * pixel)
    if (x - place.0).abs() < within and (y - place.1).abs() < within {
      across += x
      down += y
      count += 1.0
    }
  }

  if count == 0.0 { none } else { (across / count, down / count) }
}

pub fn expect_dark_spot(picture: Plane, place: (F64, F64), limit: F64, within: F64 = 9.0) {
  (x, y) = dark_spot_near(picture, place, limit, within: within)
    else panic("nothing is dark at {place.0}, {place.1}")
  expect x.is_near(place.0, 0.5) and y.is_near(place.1, 0.5)
}

// The cycles across a picture at which its blur has faded to half, and at which its lines begin.
pub data Bands { blur: F64, lines: F64 }

// A blend's cutoff lies halfway between the two, by ratio.
pub fn Bands.cutoff(self) -> F64 { (@blur * @lines).sqrt() }

// Finds the filters that best explain how `picture` was made from `near` and `far`, by trying every
// pair from 3 to 100 cycles in steps of 1.5%. Averaging each column first makes that quick.
// It fits true Gaussians, which our box blurs only come near, so it reads about 3% low.
pub fn bands_in(picture: Plane, near: Plane, far: Plane) -> Bands {
  (blended, sharp, soft) = (column_means(picture), column_means(near), column_means(far))
  cycles = List.filled_by(236, step => 3.0 * 1.015.powi(step))
  blurs = cycles.map(it => normalized(gaussian(soft, it)))
  lines = cycles.map(it => normalized(detail(detail(sharp, it), it)))
  (blur_parts, line_parts) = (blurs.map(it => dot(it, blended)), lines.map(it => dot(it, blended)))
  var best = Bands { blur: 0.0, lines: 0.0 }, most_explained = 0.0
  for i, b in blur_parts {
    for j, l in line_parts {
      // This is how much of the picture a least-squares fit of the two accounts for.
      overlap = dot(blurs[i], lines[j])
      explained = (b * b + l * l - 2.0 * overlap * b * l) / (1.0 - overlap * overlap)
      if explained > most_explained {
        most_explained = explained
        best = Bands { blur: cycles[i], lines: cycles[j] }
      }
    }
  }

  best
}

fn column_means(picture: Plane) -> List<F64> {
  List.filled_by(picture.width, x => {
    math.sum(List.filled_by(picture.height, y => picture.at(x, y))) / F64(picture.height)
  })
}

// A true Gaussian blur, which halves stripes that have `cycles` across the row.
fn gaussian(row: [F64], cycles: F64) -> List<F64> {
  sigma = 0.18739 * F64(row.size) / cycles
  reach = (4.0 * sigma).to_int_clamped(1, 1000)
  weights = List.filled_by(2 * reach + 1, i => (-0.5 * (F64(i - reach) / sigma).powi(2)).exp())
  total = math.sum(weights)
  List.filled_by(row.size, x => {
    var sum = 0.0
    for i, weight in weights { sum += weight * row[(x + i - reach).clamp(0, row.size - 1)] }

    sum / total
  })
}

fn detail(row: [F64], cycles: F64) -> List<F64> {
  blur = gaussian(row, cycles)
  List.filled_by(row.size, x => row[x] - blur[x])
}

fn dot(a: [F64], b: [F64]) -> F64 { math.sum_of_pairs(a, b, (p, q) => p * q) }

fn normalized(row: [F64]) -> List<F64> {
  mean = math.sum(row) / F64(row.size)
  centered = row.map(tone => tone - mean)
  length = dot(centered, centered).sqrt()
  centered.map(tone => tone / length)
}
