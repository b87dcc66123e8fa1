// Finds the pins on a pad, and drags them.
import test_tabs { BrowserTab, css, role }
import ../studio/pins { Pin }
import ../studio/sketch { Side }
import ./pads { pad_on }

pub const pins_switch = role(:switch, "Line up by pins")

pub fn pin_head(side: Side, pin: Pin) -> Text {
  css("[aria-label='Pin {pin.number} on the {side.name} picture']")
}

// Where the ring at a pin's point is on the screen, across and down, in hundredths of its pad.
fn pin_place(tab: BrowserTab, side: Side, pin: Pin) -> (F64, F64) {
  pad = tab.bounding_box(pad_on(side))
  ring = tab.bounding_boxes(css("#pins-{side.name} circle"))[Int(pin)]
  (x, y) = (ring.x + ring.width / 2.0 - pad.x, ring.y + ring.height / 2.0 - pad.y)
  (100.0 * x / pad.width, 100.0 * y / pad.height)
}

pub fn expect_pins(tab: BrowserTab, side: Side, first: (F64, F64), second: (F64, F64)) {
  for (pin, expected) in [(Pin.first, first), (Pin.second, second)] {
    (x, y) = pin_place(tab, side, pin)
    expect x.is_near(expected.0, 0.4) and y.is_near(expected.1, 0.4)
  }
}

// Drags a pin by its head, in two moves, as far as should bring its point to `goal`.
pub fn drag_pin(tab: BrowserTab, side: Side, pin: Pin, goal: (F64, F64)) {
  tab.hover(pin_head(side, pin))
  canvas = pad_on(side)
  (pad, head) = (tab.bounding_box(canvas), tab.bounding_box(pin_head(side, pin)))
  (x, y) = pin_place(tab, side, pin)
  tab.pointer_down()
  for share in [0.5, 1.0] {
    across = head.x + head.width / 2.0 - pad.x + share * (goal.0 - x) * pad.width / 100.0
    down = head.y + head.height / 2.0 - pad.y + share * (goal.1 - y) * pad.height / 100.0
    tab.point_at(canvas, across, down)
  }

  tab.pointer_up()
}
