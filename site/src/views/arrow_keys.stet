// How the arrow keys move things on a pad.
import ../picture/drawing { Point }

// How far a key moves the pen or a pin, or none if it isn't an arrow.
pub fn arrow_step(event: KeyEvent) -> Point? {
  if event.ctrl or event.alt or event.meta { return none }
  step = if event.shift { 1.0 } else { 5.0 }
  match event.key {
    "ArrowLeft" => Point { x: -step }
    "ArrowRight" => Point { x: step }
    "ArrowUp" => Point { y: -step }
    "ArrowDown" => Point { y: step }
    else => none
  }
}
