import crc
import test_tabs { BrowserTab, css, role, wait }
import ../creatures/creatures
import ../helpers/blends { blend_to_flip }
import ../helpers/columns { expect_tidy_columns }
import ../helpers/looking { expect_to_show, is_inked, red_at }
import ../helpers/opening { open_page, open_studio, reopen_studio }
import ../helpers/outcome { downloaded_blend, downloaded_pixels }
import ../helpers/pads { choose_file, draw_on, far, near, put_creature }
import ../helpers/photos { gray_png, sideways_jpeg }
import ../helpers/pinning { drag_pin, expect_pins }
import ../helpers/saves { sketches_key }
import ../picture/ink
import ../picture/measuring { dark_spot_near, expect_dark_spot }
import ../picture/plane { Plane }
import ../studio/sketch { Side, Sketch, Sketches }

with test_tabs

const mirror_near = "Mirror the near picture"
const mirror_far = "Mirror the far picture"

// A gray photo with a disc and a stroke on it, and the wolf, as the page saved them before Mirror.
const saved_before_mirror: Str = embed "saved_before_mirror.json"

fn open_old_work() -> BrowserTab {
  tab = open_page()
  tab.store(:unsent, sketches_key, saved_before_mirror)
  reopen_studio(tab)
  tab
}

test "what was saved before Mirror opens the same way round, and gives the same download" {
  set_time_limit(60s)
  tab = open_old_work()
  expect red_at(tab, near, 25.0, 40.0) < 25 and red_at(tab, near, 75.0, 40.0) == 135
  expect red_at(tab, near, 30.0, 70.0) < 25 and red_at(tab, near, 70.0, 70.0) == 135
  expect_pins(tab, :near, (37.5, 42.0), (60.0, 44.0))

  // The page of that time gave this checksum.
  expect crc.crc32(0, downloaded_pixels(tab)) == 2_358_031_017
}

test "Mirror fits on the tools' row, in its column, and the pads are as large as they were" {
  set_time_limit(60s)
  tab = open_old_work()
  for (width, pad) in [(320, 288.0), (538, 241.0), (545, 244.0), (590, 265.0), (1280, 347.0)] {
    tab.resize(width, 800)
    expect_tidy_columns(tab)
    expect tab.bounding_box(near).width.round() == pad
    expect tab.bounding_boxes(css(".tools")).map(it => it.height.round()) == [32.0, 32.0]
  }
}

// The fine lines of the blend that she'd download, as differences from what's around them.
fn downloaded_lines(tab: BrowserTab) -> Plane {
  var lines = downloaded_blend(tab)
  lines.add(lines.blurred(3.0), weight: -1.0)
  lines
}

// The pad's red at sixty scattered pixels of its canvas, or at those across from them.
fn samples(tab: BrowserTab, pad: Str, is_across: Bool = false) -> List<Int> {
  List.filled_by(60, i => {
    (x, y) = (F64(i * 131 % 780) + 10.5, F64(i * 13) + 0.5)
    red_at(tab, pad, (if is_across { 800.0 - x } else { x }) / 8.0, y / 8.0)
  })
}

fn expect_l(tab: BrowserTab, is_mirrored: Bool) {
  (upright, foot, gone) = if is_mirrored { (70.0, 35.0, 30.0) } else { (30.0, 65.0, 70.0) }
  for (x, y) in [(20.0, 21.0), (35.0, 80.0)] {
    expect is_inked(tab, near, x, y) != is_mirrored
    expect is_inked(tab, near, 100.0 - x, y) == is_mirrored
  }

  lines = downloaded_lines(tab)
  (across, _) = dark_spot_near(lines, (upright, 50.0), -0.05) else panic("there's no upright")
  expect across.is_near(upright, 1.0) and dark_spot_near(lines, (gone, 50.0), -0.05) is none
  expect dark_spot_near(lines, (foot, 89.5), -0.05, within: 2.0) is not none
}

test "a mirrored L faces the other way on its pad and in the blend, as one step for Undo" {
  set_time_limit(120s)
  tab = open_studio()
  draw_on(tab, near, [(20.0, 20.0), (20.0, 80.0), (50.0, 80.0)])
  tab.click("Try an example")
  expect_l(tab, false)
  skull = samples(tab, far)
  tab.click(mirror_near)
  expect_l(tab, true)
  expect samples(tab, far) == skull
  tab.click("Undo")
  expect_l(tab, false)
  tab.click("Redo")
  expect_l(tab, true)
}

test "mirroring a picture that's the same both ways is still a step for Undo" {
  tab = open_studio()
  tab.press_in("Draw the near picture by keyboard", "space")
  tab.click(mirror_near)
  tab.click("Undo")
  expect is_inked(tab, near, 50.0, 50.0)
  tab.click("Undo")
  expect red_at(tab, near, 50.0, 50.0) == 255 and tab.is_disabled("Undo")
}

// Expects a dark spot on the pad at each place, and none across from it.
fn expect_on_pad(tab: BrowserTab, pad: Str, places: [(F64, F64)]) {
  wait(500ms)
  for (x, y) in places {
    expect is_inked(tab, pad, x, y) and not is_inked(tab, pad, 100.0 - x, y)
  }
}

fn expect_on_pad_and_in_blend(tab: BrowserTab, places: [(F64, F64)]) {
  expect_on_pad(tab, near, places)
  lines = downloaded_lines(tab)
  for (x, y) in places {
    expect_dark_spot(lines, (x, y), -0.02, within: 4.0)
    expect dark_spot_near(lines, (100.0 - x, y), -0.02, within: 4.0) is none
  }
}

test "a photo is mirrored together with its strokes, and a new stroke is where she draws it" {
  set_time_limit(120s)
  tab = open_studio()
  choose_file(tab, :near, "gray.png", gray_png(disc_down: 40))
  put_creature(tab, :far, :lion)
  expect_on_pad_and_in_blend(tab, [(25.0, 40.0)])
  tab.click(mirror_near)
  expect_on_pad_and_in_blend(tab, [(75.0, 40.0)])
  draw_on(tab, near, [(30.0, 70.0)])
  expect_on_pad_and_in_blend(tab, [(75.0, 40.0), (30.0, 70.0)])
  tab.click(mirror_near)
  expect_on_pad_and_in_blend(tab, [(25.0, 40.0), (70.0, 70.0)])
}

test "each button works by keyboard, and only on a pad that has something on it" {
  set_time_limit(120s)
  tab = open_studio()
  expect tab.is_disabled(mirror_near) and tab.is_disabled(mirror_far) and tab.is_disabled("Undo")
  put_creature(tab, :far, :ram)
  expect tab.is_disabled(mirror_near) and tab.is_enabled(mirror_far)
  (ram, reversed) = (samples(tab, far), samples(tab, far, is_across: true))
  expect ram != reversed
  tab.focus("Eraser for the far picture")
  for key in ["tab", each("enter", "space")] { tab.press(key) }
  expect samples(tab, far) == reversed and tab.is_focused(mirror_far)

  tab.click("Look")
  tab.click("Wolf in wool")
  wait(300ms)
  expect_to_show(tab, role(:img, "The ram"), creatures.portrait(:ram, 300), 240)
  tab.click("Draw your own")
  expect samples(tab, far) == reversed
  tab.click("Clear the far picture")
  expect tab.is_disabled(mirror_far)
}

test "twenty presses on each pad leave what's saved, and the download, as they were" {
  set_time_limit(120s)
  tab = open_studio()
  choose_file(
    tab,
    :near,
    "grain.jpg",
    sideways_jpeg(1600, 1208, (x, y) => (x * x + y * y * x) % 251),
  )
  put_creature(tab, :far, :wolf)
  for pad in [near, far] { draw_on(tab, pad, [(13.0, 71.0), (50.0, 90.0)]) }
  drag_pin(tab, :near, :first, (31.3, 52.7))
  (pixels, saved) = (downloaded_pixels(tab), tab.stored(:unsent, sketches_key))
  for press in 0..20 {
    for button in [mirror_near, mirror_far] { tab.click(button) }
    if press == 0 { expect downloaded_pixels(tab) != pixels }
  }

  expect downloaded_pixels(tab) == pixels and tab.stored(:unsent, sketches_key) == saved
}

test "a mirrored photo outlasts a swap and a reload, and comes the right way round if chosen again" {
  set_time_limit(120s)
  tab = open_studio()
  choose_file(tab, :near, "gray.png", gray_png(disc_down: 40))
  put_creature(tab, :far, :lion)
  tab.click(mirror_near)
  draw_on(tab, near, [(30.0, 70.0)])
  tab.click("Swap")
  reopen_studio(tab)
  other = open_studio()
  for it in [tab, other] { expect_on_pad(it, far, [(75.0, 40.0), (30.0, 70.0)]) }
  choose_file(tab, :far, "gray.png", gray_png(disc_down: 40))
  for it in [tab, other] { expect_on_pad(it, far, [(25.0, 40.0), (30.0, 70.0)]) }
  tab.click("Undo")
  expect_on_pad(tab, far, [(75.0, 40.0), (30.0, 70.0)])

  // Each tab mirrors what the other has just saved.
  other.click(mirror_far)
  expect_on_pad(tab, far, [(25.0, 40.0), (70.0, 70.0)])
  tab.click(mirror_far)
  expect_on_pad(other, far, [(75.0, 40.0), (30.0, 70.0)])
}

test "the pins stay on what they marked, and a tilted picture stays upright in the blend" {
  set_time_limit(120s)
  tab = open_old_work()
  drag_pin(tab, :near, :first, (25.0, 40.0))
  drag_pin(tab, :near, :second, (55.0, 60.0))
  before = downloaded_blend(tab)
  tab.click(mirror_near)
  expect_pins(tab, :near, (45.0, 60.0), (75.0, 40.0))
  expect_dark_spot(downloaded_lines(tab), (60.0, 44.0), -0.02, within: 2.0)

  // With both pads mirrored, so is the whole blend, to within a level of the canvas.
  tab.click(mirror_far)
  after = downloaded_blend(tab)
  for y in 0..900 {
    for x in 0..900 { expect after.at(x, y).is_near(before.at(899 - x, y), 0.005) }
  }
}

test "of one creature on both pads only one is mirrored, on the poster and in the download too" {
  set_time_limit(120s)
  tab = open_studio()
  for side in Side.all { put_creature(tab, side, :ram) }
  ram = samples(tab, near)
  tab.click(mirror_far)
  expect samples(tab, near) == ram and samples(tab, far, is_across: true) == ram

  plain = Sketch { backing: :creature(:ram) }
  sketches = Sketches { near: plain, far: Sketch { ..plain, is_mirrored: true }, is_pinned: true }
  blend = blend_to_flip(sketches, 110.0, 18.0, 3.0)
  expect downloaded_pixels(tab) == ink.print(blend)
  tab.click("Show a friend")
  expect_to_show(tab, role(:img, "The blend, at full size"), blend, 900)
}
