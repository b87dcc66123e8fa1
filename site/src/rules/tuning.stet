// Chooses the cutoff that makes a blend flip at a given distance.
//
// An eye flips when the cutoff reaches some number of cycles in each degree that it sees. A run
// measures that number, and geometry carries it over to a picture of any width at any distance.
import ./flip { FlipSize }

// The cutoff of the blends in a run, in cycles across the picture.
pub const tested_cutoff = 14.0

// Below the least, the blur is too vague to be a picture. Above the most, the lines are too thin.
pub const least_cutoff = 8.0
pub const most_cutoff = 36.0

// This stands in for a measurement. It's our own guess, and is never shown as the player's.
pub const guessed_flip_size: FlipSize = 110

// CSS defines its pixel as this angle, for a screen at the distance that it's made for.
const degrees_per_pixel = 0.0213

pub type Centimeters = Int where 5 <= it <= 60
pub type Meters = F64 where 0.5 <= it <= 8.0

// `meters` is where the blend should flip. It's what was asked for unless `is_limited`.
// Only this module can make one, so no other can change the cutoff and leave the distance as it
// was.
pub type Tuning {
  pub readonly cutoff: F64,
  pub readonly meters: F64,
  pub readonly is_limited: Bool,
}
  claim 8.0 <= @cutoff <= 36.0
  // The distance gives way only when the cutoff has run out.
  claim if @is_limited { @cutoff == 8.0 or @cutoff == 36.0 }

pub fn tune(flip_size: FlipSize, width: Centimeters, meters: Meters) -> Tuning {
  claim result.is_limited or result.meters == meters

  cycles_per_degree = tested_cutoff / (F64(flip_size) * degrees_per_pixel)
  half_width = F64(width) / 200.0
  wanted = cycles_per_degree * 2.0 * (half_width / meters).atan().to_degrees()
  if least_cutoff <= wanted <= most_cutoff {
    return Tuning { cutoff: wanted, meters, is_limited: false }
  }

  cutoff = if wanted < least_cutoff { least_cutoff } else { most_cutoff }
  half_angle = (cutoff / cycles_per_degree / 2.0).to_radians()
  Tuning { cutoff, meters: half_width / half_angle.tan(), is_limited: true }
}
