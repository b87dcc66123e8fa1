// The blend of the player's sketches, which is made again whenever they or its tuning change.
import worker
import ../picture/plane { Plane }
import ../press
import ../rules/tuning { Centimeters, Meters }
import ../session
import ./desk

// A slider that's being dragged gets this long to settle.
const settling_time = 120ms

// A phone's picture is small, so it flips nearer.
var is_phone = Window.matches_media("(width < 600px)")
pub var width: Centimeters = if @is_phone { 7 } else { 18 }
pub var distance: Meters = if @is_phone { 1.5 } else { 3.0 }

pub live measured_size = session.verdict?.size()
pub live tuned = tuning.tune(@measured_size else tuning.guessed_flip_size, @width, @distance)

// While a new blend is being made, this is still the one before.
pub var blend: Frozen<Plane>? = none
pub var is_up_to_date = false

pub fn set_width(centimeters: Int) { @width = Centimeters.of(centimeters) else return }
pub fn set_distance(meters: F64) { @distance = Meters.of(meters) else return }

task develop {
  restart on desk.sketches, @tuned.cutoff

  @is_up_to_date = false
  await sleep(settling_time)
  sketches = desk.sketches
  cutoff = @tuned.cutoff
  @blend =
    await worker.run(() => press.blend_of(sketches, cutoff)) else press.blend_of(sketches, cutoff)
  @is_up_to_date = true
}
