// A pad with all that lies over it, tied to her sketch on one side.
import uploads
import ../studio/desk
import ../studio/easel
import ../studio/sketch { Side, Tool }
import ./backings
import ./key_pen { KeyPen }
import ./pad { Pad }
import ./pinheads { Pinheads }

// The `hint` shows while the pad is empty.
pub view Paper(side: Side, tool: Tool, hint: Str) {
  live sketch = desk.sketches.on(side)

  <uploads.DropZone class="paper" on.files={backings.choose_photo(side, value.first() else return)}>
    <Pad
      aria-label="The {side.name} picture"
      sketch={@sketch}
      backing_pixels={easel.pixels.on(side)}
      tool={tool}
      on.stroke={desk.make(:add(side, value))}
    />
    <KeyPen
      aria-label="Draw the {side.name} picture by keyboard"
      tool={tool}
      on.stroke={desk.make(:add(side, value))}
    />
    if desk.sketches.is_pinned {
      <Pinheads
        side={side}
        pins={@sketch.pins}
        on.move={desk.make(:move_pin(side, value.pin, value.goal), extends_step: value.is_repeat)}
      />
    }
  </uploads.DropZone>
  if @sketch.is_empty() { <p class="hint">{hint}</p> }
  <p class="reading" aria-live="polite">
    if @sketch.backing is some(:being_read(_)) { <b>"Your photo is being read…"</b> }
  </p>
}
