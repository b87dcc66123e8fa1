// Lies over a pad, and shows its two pins. Each is moved by a head that stands off from its point,
// so that she can see what's under the point, and draw there.
import math { tau }
import page
import ../picture/drawing { Point, frame_edge, frame_size }
import ../studio/pins { Pin, Pins }
import ../studio/sketch { Side }
import ./arrow_keys { arrow_step }

const needle_length = 20.0
const ring_radius = 3.0

// This is in the frame's units, on the smallest pad.
const head_radius = 12.0

// A key that's held goes on moving its pin, and each move after the first `is_repeat`.
pub data Move { pin: Pin, goal: Point, is_repeat: Bool = false }

// `grip` leads from the pointer to the pin's point, and `pins` are where the drag has left them.
data Drag { pointer: Int, pin: Pin, grip: Point, pins: Pins }

pub view Pinheads(side: Side, pins: Pins, on.move: Move) {
  var drag: Drag? = none
  live shown = @drag?.pins else pins

  fn grab(pin: Pin, event: PointerEvent) {
    if event.button != 0 or (@drag is some(it) and it.pointer != event.id) { return }
    @drag = Drag { pointer: event.id, pin, grip: pins.place_of(pin) - under(event, side), pins }
  }

  fn follow(event: PointerEvent) {
    if edit @drag is some(it) and it.pointer == event.id {
      it.pins = it.pins.moved(it.pin, under(event, side) + it.grip)
    }
  }

  fn release(event: PointerEvent) {
    if @drag is some(it) and it.pointer == event.id {
      on.move(Move { pin: it.pin, goal: it.pins.place_of(it.pin) })
      @drag = none
    }
  }

  fn press(pin: Pin, event: KeyEvent) {
    step = arrow_step(event) else return
    event.prevent_default()
    on.move(Move { pin, goal: pins.place_of(pin) + step, is_repeat: event.repeat })
  }

  <div id="pins-{side.name}" class="pins">
    for pin in Pin.all {
      point = @shown.place_of(pin)

      // The needle goes by where the pins were, so that its head stays under a dragging pointer.
      head = point + needle_of(pins, pin)
      ring = point.toward(head, ring_radius / needle_length)
      <svg viewBox="{-frame_edge} {-frame_edge} {frame_size} {frame_size}" aria-hidden="true">
        <line x1={head.x} y1={head.y} x2={ring.x} y2={ring.y}/>
        <circle cx={point.x} cy={point.y} r={ring_radius}/>
      </svg>
      <div
        class="head"
        role="application"
        tabindex="0"
        aria-label="Pin {pin.number} on the {side.name} picture"
        aria-description="{percent(point.x).round_to(1)}% across, {percent(point.y).round_to(1)}% down. The arrows move it."
        style.left="{percent(head.x)}%"
        style.top="{percent(head.y)}%"
        on.pointerdown={grab(pin, event)}
        on.pointermove={follow(event)}
        on.pointerup={release(event)}
        on.pointercancel={release(event)}
        on.keydown={press(pin, event)}
      >
        "{pin.number}"
      </div>
    }
  </div>
}

fn under(event: PointerEvent, side: Side) -> Point {
  pad = page.rect("#pins-{side.name}") else panic("the pins have gone")
  Point {
    x: (event.client_x - pad.x) / pad.width - 0.5,
    y: (event.client_y - pad.y) / pad.height - 0.5,
  } * frame_size
}

fn percent(coordinate: F64) -> F64 { 50.0 + 100.0 * coordinate / frame_size }

// Leads from a pin's point to its head. The heads are straight above, unless they would then leave
// the pad, or cover each other or a point.
fn needle_of(both: Pins, pin: Pin) -> Point {
  (first, second) = (both.place_of(:first), both.place_of(:second))
  pairs = heads_around(first).flat_map(one => heads_around(second).map(two => (one, two)))
  best = pairs.min_by(
    ((one, two)) => 3.0 * overlap(one, two) + overlap(one, second) + overlap(two, first)
  ) else panic("a head can always lean toward the pad's middle")
  if pin == :first { best.0 - first } else { best.1 - second }
}

fn heads_around(point: Point) -> List<Point> {
  angles = [0.0, -1.0, 1.0, -2.0, 2.0, -3.0, 3.0, 4.0].map(eighths => tau * eighths / 8.0)
  heads = angles.map(angle => point + Point { x: angle.sin(), y: -angle.cos() } * needle_length)
  heads.filter(head => max(head.x.abs(), head.y.abs()) <= frame_edge - head_radius)
}

fn overlap(a: Point, b: Point) -> F64 { max(2.0 * head_radius - (a - b).length(), 0.0) }
