// The blend of the player's sketches, which is made again whenever they or its tuning change.
import storage
import worker
import ../logbook
import ../press { Attempt }
import ../rules/tuning { Centimeters, Meters, Tuning }
import ../shelf { shelf }
import ./desk
import ./easel
import ./sketch { BackingPixels, Side, Sketches }

// A slider that's being dragged gets this long to settle.
const settling_time = 120ms

const width_key = "eagle-lion-width"
const distance_key = "eagle-lion-distance"

// A phone's picture is small, so it flips nearer.
var is_phone = Window.matches_media("(width < 600px)")
live default_width: Centimeters = if @is_phone { 7 } else { 18 }
live default_distance: Meters = if @is_phone { 1.5 } else { 3.0 }

// Each slider has a slot of its own, so that moving one, or damage to it, leaves the other alone.
live width_slot = storage.slot<Centimeters>(width_key, @default_width, area: :unsent)
live distance_slot = storage.slot<Meters>(distance_key, @default_distance, area: :unsent)
live saved_width = shelf<Centimeters>(@width_slot, width_key, @default_width)
live saved_distance = shelf<Meters>(@distance_slot, distance_key, @default_distance)

pub live width = @saved_width.value
pub live distance = @saved_distance.value

pub live tuned = tuning.tune(logbook.flip_size else tuning.guessed_flip_size, @width, @distance)

pub live is_tuning_unsaved =
  @saved_width.is_unsaved or @saved_distance.is_unsaved or logbook.is_flip_unsaved

// While a new blend is being made, this is still the one before.
var attempt = Attempt.unmade([])
pub live blend = @attempt.blend()
pub live blank_sides: List<Side> = if @attempt is :unmade(sides) { sides } else { [] }
pub var is_up_to_date = false

// She has accepted the other slider as it stands, so it mustn't go back to some window's default.
pub fn set_width(centimeters: Int) {
  @saved_width.set(Centimeters.of(centimeters) else return)
  @saved_distance.save_as_it_is()
}

pub fn set_distance(meters: F64) {
  @saved_distance.set(Meters.of(meters) else return)
  @saved_width.save_as_it_is()
}

task develop {
  restart on desk.sketches, @tuned.cutoff

  claim never uses press.blend_of except [tuned_blend]

  @is_up_to_date = false
  await sleep(settling_time)
  await until easel.is_ready
  sketches = desk.sketches
  pixels = easel.pixels
  wanted = @tuned
  @attempt = await worker.run(() => tuned_blend(sketches, pixels, wanted))
    else tuned_blend(sketches, pixels, wanted)
  @is_up_to_date = true
}

// A Tuning also has the distance that she's promised, so the two can't come apart here.
fn tuned_blend(sketches: Sketches, pixels: BackingPixels, wanted: Tuning) -> Attempt {
  claim before press.blend_of(_, _, cutoff) { cutoff == wanted.cutoff }

  press.blend_of(sketches, pixels, wanted.cutoff)
}
