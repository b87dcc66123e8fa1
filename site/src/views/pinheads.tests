import test_tabs { BrowserTab, css, wait }
import ../helpers/looking { is_inked }
import ../helpers/opening { open_studio, reopen_studio }
import ../helpers/outcome { downloaded_blend, lack }
import ../helpers/pads { draw_on, far, near }
import ../helpers/pinning { drag_pin, expect_pins, pin_head, pins_switch }
import ../helpers/saves { sketches_key }
import ../picture/measuring { dark_spot_near, expect_dark_spot }

with test_tabs

fn open_with_pins() -> BrowserTab {
  tab = open_studio()
  expect not tab.is_checked(pins_switch) and not tab.is_visible(pin_head(:near, :first))
  tab.click(pins_switch)
  tab
}

fn has_no_strokes(tab: BrowserTab) -> Bool {
  saved = tab.stored(:unsent, sketches_key) else panic("nothing is saved")
  not saved.contains("tool")
}

test "pinned dots meet in the blend, and a stray one moves none of them" {
  set_time_limit(120s)
  tab = open_with_pins()
  tab.click("Brush for the near picture")
  for place in [(30.0, 30.0), (70.0, 30.0), (50.0, 70.0)] { draw_on(tab, near, [place]) }
  for place in [(50.0, 40.0), (50.0, 60.0), (30.0, 40.0)] { draw_on(tab, far, [place]) }
  drag_pin(tab, :near, :first, (30.0, 30.0))
  drag_pin(tab, :near, :second, (70.0, 30.0))
  drag_pin(tab, :far, :first, (50.0, 40.0))
  drag_pin(tab, :far, :second, (50.0, 60.0))
  for has_stray in [false, true] {
    if has_stray { draw_on(tab, near, [(90.0, 90.0)]) }
    blend = downloaded_blend(tab)
    soft = blend.blurred(15.0)
    var sharp = copy blend
    sharp.add(blend.blurred(3.0), weight: -1.0)
    for place in [(40.0, 44.0), (60.0, 44.0)] {
      expect_dark_spot(sharp, place, -0.03)
      expect_dark_spot(soft, place, 0.5)
    }

    expect_dark_spot(sharp, (50.0, 64.0), -0.03)
    expect_dark_spot(soft, (40.0, 64.0), 0.5)
    expect dark_spot_near(sharp, (40.0, 64.0), -0.03, within: 5.0) is none
    expect dark_spot_near(soft, (51.0, 64.0), 0.5, within: 2.0) is none
    expect dark_spot_near(blend, (40.0, 24.0), 0.55) is none
    if has_stray {
      expect_dark_spot(sharp, (70.0, 74.0), -0.03)
    } else {
      expect dark_spot_near(blend, (70.0, 74.0), 0.55) is none
    }
  }
}

test "a dragged pin stops short of the other and at the edge, as one step that leaves no ink" {
  set_time_limit(60s)
  tab = open_with_pins()
  drag_pin(tab, :near, :second, (40.0, 44.0))
  expect_pins(tab, :near, (40.0, 44.0), (45.0, 44.0))
  tab.click("Undo")
  expect_pins(tab, :near, (40.0, 44.0), (60.0, 44.0))
  drag_pin(tab, :near, :second, (130.0, 44.0))
  expect_pins(tab, :near, (40.0, 44.0), (100.0, 44.0))
  expect_pins(tab, :far, (40.0, 44.0), (60.0, 44.0))

  // A click on a head only gives it the focus.
  tab.click(pin_head(:near, :first))
  expect has_no_strokes(tab)
  draw_on(tab, near, [(40.0, 44.0)])
  expect is_inked(tab, near, 40.0, 44.0)
  expect_pins(tab, :near, (40.0, 44.0), (100.0, 44.0))
  for _ in 0..2 { tab.click("Undo") }
  expect_pins(tab, :near, (40.0, 44.0), (60.0, 44.0))
}

test "the keys move a pin within the same limits, and a held key is one step" {
  set_time_limit(60s)
  tab = open_with_pins()
  tab.focus(pin_head(:far, :second))
  for _ in 0..9 { tab.press("left") }
  expect_pins(tab, :far, (40.0, 44.0), (45.0, 44.0))
  tab.key_down("right")
  for _ in 0..30 { tab.key_repeat("right") }
  tab.key_up("right")
  for key in ["shift+up", "shift+up", "down", "space", "enter"] { tab.press(key) }
  expect_pins(tab, :far, (40.0, 44.0), (100.0, 45.5))
  expect has_no_strokes(tab)
  for _ in 0..4 { tab.press("ctrl+z") }
  expect_pins(tab, :far, (40.0, 44.0), (45.0, 44.0))
}

test "a finger moves a pin, and a second finger doesn't take it over" {
  tab = open_with_pins()
  side = tab.bounding_box(near).width
  tab.finger_down(pin_head(:near, :first), 14.0, 14.0)
  tab.finger_down(pin_head(:near, :second), 14.0, 14.0, finger: 2)
  tab.finger_move(near, 0.9 * side, 0.9 * side, finger: 2)
  tab.finger_up(finger: 2)
  tab.finger_move(near, 0.2 * side, 0.6 * side)
  tab.finger_up()
  expect_pins(tab, :near, (20.0, 70.0), (60.0, 44.0))
  expect has_no_strokes(tab)
}

test "the switch is a step for Undo, moves nothing, and keeps the pins' places" {
  set_time_limit(60s)
  tab = open_with_pins()
  tab.resize(each(320, 1280), 800)
  expect tab.has_text(css("hgroup"), "onto the eyes")
  drag_pin(tab, :near, :first, (10.0, 80.0))
  layout = tab.bounding_boxes(css(".paper"))
  tab.click(pins_switch)
  expect tab.bounding_boxes(css(".paper")) == layout
  expect not tab.is_visible(pin_head(:near, :first)) and not tab.has_text(css("hgroup"), "eyes")
  tab.click("Undo")
  expect tab.is_checked(pins_switch)
  tab.click("Redo")
  reopen_studio(tab)
  tab.click(pins_switch)
  expect_pins(tab, :near, (10.0, 80.0), (60.0, 44.0))
}

test "a head stays on the pad, and leaves the other head in reach" {
  near_a_corner = Point { x: F64(each(-100, -95, -85, 0)), y: F64(each(-100, -95, -85, 0, 100)) }
  angle = tau * F64(each(0..16)) / 16.0
  goal = near_a_corner + Point { x: angle.cos(), y: angle.sin() } * each(10.1, 20.0, 30.0)
  placed = Pins {}.moved(:first, near_a_corner).moved(:second, goal)
  heads = Pin.all.map(pin => placed.place_of(pin) + needle_of(placed, pin))
  expect heads.all(it => it.x.abs() <= 88.0 and it.y.abs() <= 88.0)

  // In a corner they have to lean the same way, and are then as far apart as their points.
  expect (heads[0] - heads[1]).length() > 9.99
}

test "a picture that's cropped away gives no blend, and its pad is named" {
  set_time_limit(60s)
  tab = open_with_pins()
  expect lack(tab) == "The near pad and the far pad have nothing to show in the blend."
  draw_on(tab, near, [(95.0, 95.0)])
  expect lack(tab) == "The far pad has nothing to show in the blend."
  tab.click("Try an example")
  wait(300ms)
  expect tab.is_enabled("Download")
  drag_pin(tab, :near, :second, (50.0, 44.0))
  expect lack(tab) == "The near pad has nothing to show in the blend."
  tab.click("Swap")
  expect lack(tab) == "The far pad has nothing to show in the blend."
}
