// Sets the distance at which the player's own blend should flip, and hands the blend over.
import icons { Icon }
import ../logbook
import ../studio/darkroom
import ../studio/sliders
import ./picture
import ./poster { ShowButton }

live meters = darkroom.tuned.meters.to_fixed(1)
live is_guess = logbook.flip_size is none

pub view Tuner(on.measure) {
  <div class="card tuner">
    <label>
      <span>"Flip when my friend is " <b>"{sliders.distance.to_fixed(1)} m"</b> " away"</span>
      <input
        type="range"
        aria-label="Flipping distance"
        min="0.5"
        max="8"
        step="0.1"
        value={sliders.distance}
        on.input={sliders.set_distance(value)}
      />
    </label>
    <label>
      <span>"The picture will be " <b>"{sliders.width} cm"</b> " wide"</span>
      <input
        type="range"
        aria-label="Picture width"
        min="5"
        max="60"
        value={sliders.width}
        on.input={sliders.set_width(value)}
      />
      <small>"On the screen or the paper that they’ll see."</small>
    </label>
    <Forecast on.measure={on.measure()}/>
  </div>
}

view Forecast(on.measure) {
  <div>
    <p role="status" class.warning={darkroom.tuned.is_limited}>
      if not darkroom.tuned.is_limited {
        "It should flip at about {@meters} m."
      } else if darkroom.tuned.meters > sliders.distance {
        "A picture this wide can’t flip nearer than {@meters} m, so it’s tuned for that."
      } else {
        "A picture this small can’t flip farther off than {@meters} m, so it’s tuned for that."
      }
    </p>
    <p class="basis">
      if logbook.flip_size is some(size) {
        "That’s going by your own flip, at {size} pixels"
        if logbook.is_flip_from_earlier_run { ", from an earlier run" }
        ". Your friend’s eyes may differ."
      } else {
        "That’s a guess, since your own flip hasn’t been found. "
        <button class="link" on.click={on.measure()}>"Find it now"</button>
      }
    </p>
    if sliders.is_unsaved or logbook.is_flip_unsaved {
      <p class="unsaved danger">"This tuning isn’t saved."</p>
    }
  </div>
}

pub view Handover() {
  live caveat = if @is_guess { " That’s a guess." } else { "" }

  action download() {
    skip if running

    await until darkroom.is_up_to_date
    blend = darkroom.blend else return
    ending = if @is_guess { "-guess.png" } else { ".png" }
    name = "blend-{sliders.width}cm-flips-at-{@meters}m{ending}"
    await picture.download_png(blend.picture.value, name, sliders.width)
  }

  <div class="row">
    <ShowButton
      class="primary"
      picture={darkroom.blend?.picture}
      advice="Start close, and walk backward. If this is {sliders.width} cm wide, it should flip at about {@meters} m.{@caveat}"
    />
    <button disabled={darkroom.blend is none} on.click={download()}>
      <Icon name={icons.download}/>
      "Download"
    </button>
  </div>
}
