// Sets the distance at which the player's own blend should flip.
import ../studio/darkroom

pub view Tuner(on.measure) {
  live meters = "{darkroom.tuned.meters.to_fixed(1)} m"

  <div class="card tuner">
    <label>
      <span>"Flip when my friend is " <b>"{darkroom.distance.to_fixed(1)} m"</b> " away"</span>
      <input
        type="range"
        aria-label="Flipping distance"
        min="0.5"
        max="8"
        step="0.1"
        value={darkroom.distance}
        on.input={darkroom.set_distance(value)}
      />
    </label>
    <label>
      <span>"The picture will be " <b>"{darkroom.width} cm"</b> " wide"</span>
      <input
        type="range"
        aria-label="Picture width"
        min="5"
        max="60"
        value={darkroom.width}
        on.input={darkroom.set_width(value)}
      />
      <small>"On the screen or the paper that they’ll see."</small>
    </label>
    <div class="forecast">
      <p role="status" class.warning={darkroom.tuned.is_limited}>
        if not darkroom.tuned.is_limited {
          "It should flip at about {@meters}."
        } else if darkroom.tuned.meters > darkroom.distance {
          "A picture this wide can’t flip nearer than {@meters}, so it’s tuned for that."
        } else {
          "A picture this small can’t flip farther off than {@meters}, so it’s tuned for that."
        }
      </p>
      <p class="basis">
        if darkroom.measured_size is some(size) {
          "That’s going by your own flip, at {size} pixels. Your friend’s eyes may differ."
        } else {
          "That’s a guess, since your own flip hasn’t been found. "
          <button class="link" on.click={on.measure()}>"Find it now"</button>
        }
      </p>
    </div>
  </div>
}
