// A blend that shrinks as if you were walking away from it.
import icons { Icon }
import ../picture/plane { Plane }
import ./picture { Picture }

const nearest_width = 480.0
const farthest_times = 10.0
const walk_milliseconds = 3500.0

pub view Walk(picture: Frozen<Plane>?, label: Str) {
  // This runs from 0 up close to 100 at the far end.
  var steps = 0.0
  live times_as_far = farthest_times.pow(@steps / 100.0)
  live is_near = @steps < 50.0

  action walk_to(goal: F64) {
    restart if running

    from = @steps
    start = await Window.next_frame()
    while @steps != goal {
      share = min((await Window.next_frame() - start) / walk_milliseconds, 1.0)
      @steps = if share < 1.0 { from + (goal - from) * share } else { goal }
    }
  }

  <div class="walk">
    <div class="wall">
      <div style.width="{100.0 / @times_as_far}%">
        <Picture
          picture={picture}
          width={(nearest_width / @times_as_far).round().to_int_clamped(1, 1000)}
          aria-label={label}
        />
      </div>
    </div>
    <div class="controls">
      <button on.click={walk_to(if @is_near { 100.0 } else { 0.0 })}>
        <Icon name={icons.footprints}/>
        if @is_near { "Walk away" } else { "Walk back" }
      </button>
      <input
        type="range"
        aria-label="Distance"
        min="0"
        max="100"
        step="any"
        value={@steps}
        on.input={
          walk_to.stop()
          @steps = value
        }
      />
      <span class="distance">"{@times_as_far.to_fixed(1)}× as far"</span>
    </div>
  </div>
}
