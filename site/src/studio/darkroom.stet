// The blend of the player's sketches, which is made again whenever they or its tuning change.
import worker
import ../logbook
import ../press { Attempt }
import ../rules/tuning { Tuning }
import ./desk
import ./easel
import ./sketch { Side, Sketches }
import ./sliders
import ./tracing { BackingPixels }

// A slider that's being dragged gets this long to settle.
const settling_time = 120ms

pub live tuned =
  tuning.tune(logbook.flip_size else tuning.guessed_flip_size, sliders.width, sliders.distance)

// While a new blend is being made, this is still the one before.
var attempt = Attempt.unmade([])
pub live blend = @attempt.blend()
pub live blank_sides: List<Side> = if @attempt is :unmade(sides) { sides } else { [] }
pub var is_up_to_date = false

task develop {
  restart on desk.sketches, @tuned.cutoff

  claim never uses press.blend_of except [tuned_blend]

  @is_up_to_date = false
  await sleep(settling_time)
  await until easel.is_ready
  sketches = desk.sketches
  pixels = easel.pixels
  wanted = @tuned
  @attempt = await worker.run(() => tuned_blend(sketches, pixels, wanted))
    else tuned_blend(sketches, pixels, wanted)
  @is_up_to_date = true
}

// A Tuning also has the distance that she's promised, so the two can't come apart here.
fn tuned_blend(sketches: Sketches, pixels: BackingPixels, wanted: Tuning) -> Attempt {
  claim before press.blend_of(_, _, cutoff) { cutoff == wanted.cutoff }

  press.blend_of(sketches, pixels, wanted.cutoff)
}
