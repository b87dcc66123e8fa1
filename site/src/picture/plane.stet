// A gray picture, and the filters that blending needs.
import math

// The tones go row by row. In a finished picture, 0 is ink and 1 is paper.
pub data Plane { width: Int, height: Int, tones: List<F64> }

pub fn Plane.filled(width: Int, height: Int, tone: F64) -> Plane {
  Plane { width, height, tones: List.filled(width * height, tone) }
}

pub fn Plane.at(self, x: Int, y: Int) -> F64 { @tones[y * @width + x] }

pub fn Plane.mean(self) -> F64 { math.sum(@tones) / F64(@tones.size) }

// The root-mean-square contrast, which is how far the tones stray from their mean.
pub fn Plane.contrast(self) -> F64 {
  mean = @mean()
  (math.sum_of(@tones, tone => (tone - mean) * (tone - mean)) / F64(@tones.size)).sqrt()
}

// Adds `weight` times each of another picture's tones.
pub fn Plane.add(edit self, other: Plane, weight: F64 = 1.0) {
  require other.tones.size == @tones.size

  claim @width == old @width and @height == old @height and @tones.size == other.tones.size
  claim every i, tone in @tones { identical(tone, (old @tones)[i] + weight * other.tones[i]) }

  for i, tone in other.tones { @tones[i] += weight * tone }
}

// A Gaussian blur, whose standard deviation is `sigma` pixels.
pub fn Plane.blurred(self, sigma: F64) -> Plane {
  // Three box blurs in a row are within a few percent of a Gaussian, and cost the same at any
  // width.
  box = BoxBlur(sigma * sigma / 3.0)
  @blur_and_turn(box).blur_and_turn(box)
}

// Blurs each row and writes it as a column, so that a second call does the other direction.
fn Plane.blur_and_turn(self, box: BoxBlur) -> Plane {
  var turned = Plane.filled(@height, @width, 0.0)
  var row = List.filled(@width, 0.0), spare = List.filled(@width, 0.0)
  for y in 0..@height {
    for x in 0..@width { spare[x] = @tones[y * @width + x] }
    box.apply(spare, edit row)
    box.apply(row, edit spare)
    box.apply(spare, edit row)
    for x, tone in row { turned.tones[x * @height + y] = tone }
  }

  turned
}

// A moving average over `radius` neighbors on each side. The next one out counts by `rim`, which is
// what lets a blur be widened by less than a pixel.
type BoxBlur { radius: Int, rim: F64 }

fn BoxBlur.new(variance: F64) -> BoxBlur {
  r = (((12.0 * variance + 1.0).sqrt() - 1.0) / 2.0).floor()
  rim = (2.0 * r + 1.0) * (3.0 * variance - r * (r + 1.0)) / (6.0 * ((r + 1.0).powi(2) - variance))
  BoxBlur { radius: r.to_int_clamped(0, 10_000), rim }
}

// The row is taken to go on past each end with the tone that it has there.
fn BoxBlur.apply(self, row: List<F64>, edit blurred: List<F64>) {
  last = row.size - 1
  share = 1.0 / (F64(2 * @radius + 1) + 2.0 * @rim)
  var sum = 0.0
  for x in -@radius..=@radius { sum += row[x.clamp(0, last)] }

  for x in 0..=last {
    ahead = row[min(x + @radius + 1, last)]
    behind = row[max(x - @radius - 1, 0)]
    blurred[x] = (sum + @rim * (ahead + behind)) * share
    sum += ahead - row[max(x - @radius, 0)]
  }
}

// Shrinks to a square of `side` pixels. Every pixel counts toward the result, as it does for an eye
// that's far away. Skipping some would turn fine lines into false coarse patterns.
pub fn Plane.shrunk(self, side: Int) -> Plane {
  require 1 <= side <= min(@width, @height)

  @shrink_and_turn(side).shrink_and_turn(side)
}

fn Plane.shrink_and_turn(self, width: Int) -> Plane {
  var turned = Plane.filled(@height, width, 0.0)
  for x in 0..width {
    (first, weights) = tent(x, F64(@width) / F64(width), @width)
    for y in 0..@height {
      start = y * @width + first
      var sum = 0.0
      for i, weight in weights { sum += weight * @tones[start + i] }
      turned.tones[x * @height + y] = sum
    }
  }

  turned
}

// The first of the old pixels that lie under new pixel `x`, and how much each of them counts.
fn tent(x: Int, scale: F64, old_width: Int) -> (Int, List<F64>) {
  center = (F64(x) + 0.5) * scale - 0.5
  first = (center - scale).ceil().to_int_clamped(0, old_width - 1)
  last = (center + scale).floor().to_int_clamped(first, old_width - 1)
  weights = List.filled_by(last - first + 1, i => 1.0 - (F64(first + i) - center).abs() / scale)
  total = math.sum(weights)
  (first, weights.map(weight => weight / total))
}
