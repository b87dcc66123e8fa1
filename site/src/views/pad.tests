import json
import test_tabs { BrowserTab, role, wait }
import ../helpers/looking { brightness }
import ../helpers/opening { open_page }
import ../helpers/pads { draw_on }
import ../helpers/pinning { pins_switch }
import ../studio/sketch { Sketch, Sketches, Spot, Stroke }

with test_tabs

const near = role(:img, "The near picture")
const far = role(:img, "The far picture")

fn open_studio() -> BrowserTab {
  tab = open_page()
  tab.click("Draw your own")
  tab.click("Brush for the near picture")
  tab
}

fn is_inked(tab: BrowserTab, pad: Str, x: F64, y: F64) -> Bool { brightness(tab, pad, x, y) < 50 }

test "ink goes where the pointer went, on that pad alone, and outlasts a reload" {
  tab = open_studio()
  draw_on(tab, near, [(0.1, 0.2), (0.7, 0.2), (0.7, 0.9)])
  tab.reload()
  tab.click("Draw your own")
  expect is_inked(tab, near, 0.4, 0.2) and is_inked(tab, near, 0.7, 0.8)
  expect not is_inked(tab, near, 0.2, 0.4) and not is_inked(tab, far, 0.4, 0.2)
}

test "erasing, swapping and clearing can each be undone" {
  tab = open_studio()
  draw_on(tab, near, [(0.1, 0.5), (0.9, 0.5)])
  tab.click("Eraser for the near picture")
  draw_on(tab, near, [(0.5, 0.5)])
  tab.click("Swap")
  expect is_inked(tab, far, 0.2, 0.5) and not is_inked(tab, far, 0.5, 0.5)
  tab.click("Clear the far picture")
  expect not is_inked(tab, far, 0.2, 0.5)
  tab.click("Undo")
  tab.click("Undo")
  tab.press("ctrl+z")
  expect is_inked(tab, near, 0.5, 0.5)
  tab.click("Redo")
  expect is_inked(tab, near, 0.2, 0.5) and not is_inked(tab, near, 0.5, 0.5)
  tab.press("ctrl+shift+z")
  expect is_inked(tab, far, 0.2, 0.5) and not is_inked(tab, near, 0.2, 0.5)
}

test "a second finger draws nothing, and an interrupted stroke is kept" {
  tab = open_studio()
  side = tab.bounding_box(near).width
  tab.finger_down(near, 0.1 * side, 0.2 * side)
  tab.finger_down(near, 0.1 * side, 0.8 * side, finger: 2)
  tab.finger_move(near, 0.9 * side, 0.8 * side, finger: 2)
  tab.finger_up(finger: 2)
  tab.finger_move(near, 0.9 * side, 0.2 * side)
  tab.cancel_touch()
  expect is_inked(tab, near, 0.5, 0.2) and not is_inked(tab, near, 0.5, 0.8)
  tab.click("Undo")
  expect not is_inked(tab, near, 0.5, 0.2) and tab.is_disabled("Undo")
}

test "two tabs add to the same sketches, and neither can undo the other's stroke" {
  set_time_limit(60s)
  tab = open_studio()
  other = open_studio()
  draw_on(tab, near, [(0.5, 0.5)])
  draw_on(other, far, [(0.5, 0.5)])
  expect is_inked(tab, far, 0.5, 0.5) and is_inked(other, near, 0.5, 0.5)
  expect tab.is_disabled("Undo") and other.is_enabled("Undo")
}

// A tab that's asleep may not be told of another's saves.
test "nothing that's done in one tab erases a stroke that it hasn't heard of" {
  set_time_limit(120s)
  tab = open_studio()
  draw_on(tab, near, [(0.5, 0.5)])
  tab.set_storage_full(each(false, true))
  for y in [0.2, 0.8] { draw_on(tab, near, [(0.5, y)]) }
  tab.click("Undo")
  tab.set_storage_full(false)
  corner = Sketch { strokes: [Stroke { tool: :brush, spots: [Spot { x: -90.0, y: -90.0 }] }] }
  theirs = json.encode(Sketches { far: corner })
  tab.store(:unsent, "eagle-lion-sketches", theirs, is_heard: false)
  step = each(
    "draw",
    "Undo",
    "Redo",
    "Swap",
    "Clear the near picture",
    "Mirror the near picture",
    "Try an example",
  )
  if step == "draw" { draw_on(tab, near, [(0.8, 0.8)]) } else { tab.click(step) }

  // Nor may it be lost by undoing that step.
  tab.press("ctrl+z")
  tab.press("ctrl+z")
  tab.reload()
  tab.click("Draw your own")
  expect is_inked(tab, far, 0.05, 0.05)
}

test "with storage full she's told, and her strokes add up until there's room to save them" {
  tab = open_studio()
  draw_on(tab, near, [(0.2, 0.2)])
  tab.set_storage_full(true)
  for x in [0.4, 0.6, 0.8] { draw_on(tab, near, [(x, 0.2)]) }
  tab.click("Undo")
  expect tab.is_visible("Your changes couldn't be saved on this device.")
  tab.set_storage_full(false)
  draw_on(tab, far, [(0.5, 0.5)])
  tab.reload()
  tab.click("Draw your own")
  expect [0.2, 0.4, 0.6, 0.8].map(x => is_inked(tab, near, x, 0.2)) == [true, true, true, false]
}

fn press_all(tab: BrowserTab, keys: [(Str, Int)]) {
  for (key, times) in keys {
    for _ in 0..times { tab.press(key) }
  }
}

test "both pictures can be drawn with the keys alone" {
  set_time_limit(60s)
  tab = open_studio()

  // Each pad comes after the tools above it. The pen starts in its middle, and moves by fortieths.
  tab.focus(pins_switch)
  press_all(tab, [("tab", 3), ("left", 12), ("up", 8), ("space", 1), ("right", 16), ("down", 16)])
  expect is_inked(tab, near, 0.2, 0.3) and not is_inked(tab, near, 0.4, 0.5)
  press_all(tab, [("enter", 1), ("right", 8), ("enter", 1)])
  expect is_inked(tab, near, 0.4, 0.5) and is_inked(tab, near, 0.7, 0.7)
  tab.press("ctrl+z")
  expect is_inked(tab, near, 0.4, 0.5) and not is_inked(tab, near, 0.7, 0.7)

  // It stops at the edge, and Shift moves it by a fifth as much.
  press_all(tab, [("tab", 7), ("up", 30), ("shift+down", 20), ("enter", 1)])
  expect is_inked(tab, far, 0.5, 0.1) and not is_inked(tab, far, 0.5, 0.3)
  wait(300ms)
  expect tab.is_enabled("Download")
}

test "after a stroke with the mouse, the keys leave no mark" {
  tab = open_studio()
  draw_on(tab, near, [(0.1, 0.1)])
  press_all(tab, [("space", 1), ("enter", 1)])
  expect not is_inked(tab, near, 0.5, 0.5)
}
