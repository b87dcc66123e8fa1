// Works out the blend that the page ought to show.
import ../picture/backdrop { Gray }
import ../picture/plane { Plane }
import ../press
import ../rules/animals { Animal }
import ../studio/sketch { Sketch, Sketches }
import ../studio/tracing { BackingPixels }

// The blend that has this animal in its lines. press.tests checks what's in it.
pub fn blend_with(fine: Animal) -> Plane { press.prints_of(fine).blend.value }

// The blend that's seen from `meters` away just as a run's are at `flip_size`. This works it out
// apart from the tuning: a CSS pixel is 0.0213 degrees, and a run's blends divide at 14 cycles.
pub fn blend_to_flip(sketches: Sketches, flip_size: F64, centimeters: F64, meters: F64) -> Plane {
  pixels = 2.0 * (centimeters / 100.0).atan2(2.0 * meters).to_degrees() / 0.0213
  blend_at(sketches, 14.0 * pixels / flip_size)
}

pub fn blend_at(sketches: Sketches, cutoff: F64) -> Plane {
  pixels = BackingPixels { near: creature_under(sketches.near), far: creature_under(sketches.far) }
  made = press.blend_of(sketches, pixels, cutoff).blend() else panic("a sketch is blank")
  made.picture.value
}

fn creature_under(drawn: Sketch) -> Frozen<Gray>? {
  if drawn.backing is some(:creature(animal)) { Frozen.of(press.backing_of(animal)) } else { none }
}

pub fn eagle_and_lion() -> Sketches {
  Sketches {
    near: Sketch { backing: :creature(:eagle) },
    far: Sketch { backing: :creature(:lion) },
    is_pinned: true,
  }
}
