import test_tabs { BrowserTab, css, wait }
import ../helpers/looking { is_inked }
import ../helpers/opening { open_studio, reopen_studio }
import ../helpers/pads { draw_line, draw_on, far, near }
import ../helpers/pinning { pins_switch }

with test_tabs

fn open_with_brush() -> BrowserTab {
  tab = open_studio()
  tab.click("Brush for the near picture")
  tab
}

// A pen's mark wouldn't reach so far above and below its middle.
fn expect_brush_mark(tab: BrowserTab, pad: Str, across: F64, down: F64) {
  for offset in [-2.0, 0.0, 2.0] { expect is_inked(tab, pad, across, down + offset) }
}

test "ink goes where the pointer went, on that pad alone, and outlasts a reload" {
  tab = open_with_brush()
  draw_on(tab, near, [(10.0, 20.0), (70.0, 20.0), (70.0, 90.0)])
  reopen_studio(tab)
  expect is_inked(tab, near, 40.0, 20.0) and is_inked(tab, near, 70.0, 80.0)
  expect not is_inked(tab, near, 20.0, 40.0) and not is_inked(tab, far, 40.0, 20.0)
  expect_brush_mark(tab, near, 40.0, 20.0)
}

test "erasing, swapping and clearing can each be undone" {
  tab = open_with_brush()
  draw_on(tab, near, [(10.0, 50.0), (90.0, 50.0)])
  tab.click("Eraser for the near picture")
  draw_on(tab, near, [(50.0, 50.0)])
  tab.click("Swap")
  expect is_inked(tab, far, 20.0, 50.0) and not is_inked(tab, far, 50.0, 50.0)
  tab.click("Clear the far picture")
  expect not is_inked(tab, far, 20.0, 50.0)
  tab.click("Undo")
  tab.click("Undo")
  tab.press("ctrl+z")
  expect is_inked(tab, near, 50.0, 50.0)
  tab.click("Redo")
  expect is_inked(tab, near, 20.0, 50.0) and not is_inked(tab, near, 50.0, 50.0)
  tab.press("ctrl+shift+z")
  expect is_inked(tab, far, 20.0, 50.0) and not is_inked(tab, near, 20.0, 50.0)
}

// Presses a button until it's disabled, and returns how many times that took.
fn exhaust(tab: BrowserTab, button: Str) -> Int {
  var presses = 0
  while tab.is_enabled(button) {
    tab.click(button)
    presses += 1
  }

  presses
}

test "Undo goes back 200 steps, and Redo brings them all back" {
  set_time_limit(600s)
  tab = open_studio()
  dots = List.filled_by(205, i => (8.0 + 6.0 * F64(i % 15), 8.0 + 6.0 * F64(i / 15)))
  for dot in dots { draw_on(tab, near, [dot]) }
  expect exhaust(tab, "Undo") == 200
  for i, (x, y) in dots { expect is_inked(tab, near, x, y) == (i < 5) }
  expect exhaust(tab, "Redo") == 200
  expect dots.all(((x, y)) => is_inked(tab, near, x, y))
}

fn picked_tools(tab: BrowserTab) -> List<Text> { tab.texts(css(".tools [aria-pressed=true]")) }

test "Undo and the tools wait for her in the studio, but not past a reload" {
  set_time_limit(60s)
  tab = open_with_brush()
  draw_line(tab, near, 50.0)
  tab.click("Eraser for the far picture")
  for room in ["Look", "Find your flip"] {
    tab.click(room)
    tab.press("ctrl+z")
  }

  tab.click("Draw your own")
  expect is_inked(tab, near, 50.0, 50.0) and picked_tools(tab) == ["Brush", "Eraser"]
  tab.press("ctrl+z")
  expect not is_inked(tab, near, 50.0, 50.0)
  tab.click("Redo")
  expect is_inked(tab, near, 50.0, 50.0)

  reopen_studio(tab)
  expect is_inked(tab, near, 50.0, 50.0) and tab.is_disabled("Undo")
  expect picked_tools(tab) == ["Pen", "Brush"]
}

test "a second finger draws nothing, and an interrupted stroke is kept" {
  tab = open_with_brush()
  side = tab.bounding_box(near).width
  tab.finger_down(near, 0.1 * side, 0.2 * side)
  tab.finger_down(near, 0.1 * side, 0.8 * side, finger: 2)
  tab.finger_move(near, 0.9 * side, 0.8 * side, finger: 2)
  tab.finger_up(finger: 2)
  tab.finger_move(near, 0.9 * side, 0.2 * side)
  tab.cancel_touch()
  expect_brush_mark(tab, near, 50.0, 20.0)
  expect not is_inked(tab, near, 50.0, 80.0)
  tab.click("Undo")
  expect not is_inked(tab, near, 50.0, 20.0) and tab.is_disabled("Undo")
}

fn press_all(tab: BrowserTab, keys: [(Str, Int)]) {
  for (key, times) in keys {
    for _ in 0..times { tab.press(key) }
  }
}

test "both pictures can be drawn with the keys alone" {
  set_time_limit(60s)
  tab = open_with_brush()

  // Each pad comes after the tools above it. The pen starts in its middle, and moves by fortieths.
  tab.focus(pins_switch)
  press_all(tab, [("tab", 3), ("left", 12), ("up", 8), ("space", 1), ("right", 16), ("down", 16)])
  expect_brush_mark(tab, near, 20.0, 30.0)
  expect not is_inked(tab, near, 40.0, 50.0)
  press_all(tab, [("enter", 1), ("right", 8), ("enter", 1)])
  expect is_inked(tab, near, 40.0, 50.0)
  expect_brush_mark(tab, near, 70.0, 70.0)
  tab.press("ctrl+z")
  expect is_inked(tab, near, 40.0, 50.0) and not is_inked(tab, near, 70.0, 70.0)

  // It stops at the edge, and Shift moves it by a fifth as much.
  press_all(tab, [("tab", 7), ("up", 30), ("shift+down", 20), ("enter", 1)])
  expect is_inked(tab, far, 50.0, 10.0) and not is_inked(tab, far, 50.0, 30.0)
  wait(300ms)
  expect tab.is_enabled("Download")
}

test "after a stroke with the mouse, the keys leave no mark" {
  tab = open_with_brush()
  draw_on(tab, near, [(10.0, 10.0)])
  press_all(tab, [("space", 1), ("enter", 1)])
  expect not is_inked(tab, near, 50.0, 50.0)
}
