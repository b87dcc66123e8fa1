import test_tabs { BrowserTab, css, role, wait }
import ../helpers/blends { blend_to_flip, eagle_and_lion }
import ../helpers/columns { expect_tidy_columns }
import ../helpers/looking { expect_creature, expect_to_show, has_ring, is_inked, red_at }
import ../helpers/opening { open_studio, reopen_studio }
import ../helpers/outcome { blend_notice, downloaded_blend, downloaded_pixels, lack }
import ../helpers/pads { choose_file, draw_on, far, near, put_creature }
import ../helpers/photos { gray_png, png_of, ring_png, sideways_jpeg }
import ../helpers/pinning { drag_pin, expect_pins, pins_switch }
import ../helpers/saves { sketches_key }
import ../picture/ink
import ../picture/measuring { expect_dark_spot }

with test_tabs

fn expect_pins_at_start(tab: BrowserTab, side: Side) {
  expect_pins(tab, side, (40.0, 44.0), (60.0, 44.0))
}

test "a creature turns pins on at its pupils, and the example and another creature line up with it" {
  set_time_limit(120s)
  tab = open_studio()
  put_creature(tab, :near, :eagle)
  expect tab.is_checked(pins_switch) and tab.is_disabled(pins_switch)
  expect_pins_at_start(tab, :near)
  expect red_at(tab, near, 40.0, 44.3) < 40 and red_at(tab, near, 60.0, 44.3) < 40

  tab.click("Try an example")
  expect_creature(tab, near, :eagle)
  expect_pins(tab, :far, (36.5, 44.75), (63.5, 44.75))
  soft = downloaded_blend(tab).blurred(12.0)
  for x in [40.0, 60.0] { expect_dark_spot(soft, (x, 44.0), 0.25, within: 6.0) }

  tab.click("Clear the far picture")
  put_creature(tab, :far, :lion)
  expect_creature(tab, far, :lion)
  expect tab.texts(blend_notice).all(it => it.is_empty())

  // The griffin is made here with no pins in it, from just the two creatures.
  griffin = blend_to_flip(eagle_and_lion(), 110.0, 18.0, 3.0)
  expect downloaded_pixels(tab) == ink.print(griffin)
  tab.click("Show a friend")
  expect_to_show(tab, role(:img, "The blend, at full size"), griffin, 900)
}

test "she draws and erases over a creature, and the switch is free once it's cleared" {
  set_time_limit(60s)
  tab = open_studio()
  put_creature(tab, :far, :ram)
  draw_on(tab, far, [(10.0, 10.0)])
  tab.click("Eraser for the far picture")
  draw_on(tab, far, [(90.0, 10.0)])
  expect red_at(tab, far, 10.0, 10.0) == 14 and red_at(tab, far, 90.0, 10.0) == 255
  tab.click("Clear the far picture")
  expect red_at(tab, far, 10.0, 10.0) == 255 and red_at(tab, far, 40.0, 44.3) == 255
  expect tab.is_checked(pins_switch) and tab.is_enabled(pins_switch)

  // The backing and the switch came on in one step.
  for _ in 0..4 { tab.click("Undo") }
  expect not tab.is_checked(pins_switch) and tab.is_disabled("Undo")
}

fn three_discs() -> List<u8> {
  sideways_jpeg(3000, 4000, (x, y) => {
    centers = [(1000, 1200), (2000, 1200), (1500, 2400)]
    if centers.any(((a, b)) => (x - a) * (x - a) + (y - b) * (y - b) < 100 * 100) { 0 } else { 128 }
  })
}

fn expect_discs(tab: BrowserTab, pad: Str) {
  for (x, y) in [(37.5, 30.0), (62.5, 30.0), (50.0, 60.0)] {
    for (dx, dy) in [(1.0, 0.0), (-1.0, 0.0), (0.0, 1.0), (0.0, -1.0)] {
      expect red_at(tab, pad, x + 1.8 * dx, y + 1.8 * dy) < 25
      expect red_at(tab, pad, x + 3.2 * dx, y + 3.2 * dy) > 125
    }
  }

  // It's whole and centered, with paper on each side.
  expect [12.0, 13.0, 87.0, 88.0].map(x => red_at(tab, pad, x, 99.5)) == [255, 135, 135, 255]
}

fn open_with_discs() -> BrowserTab {
  tab = open_studio()
  choose_file(tab, :near, "discs.jpg", three_discs())
  drag_pin(tab, :near, :first, (37.5, 30.0))
  drag_pin(tab, :near, :second, (62.5, 30.0))
  put_creature(tab, :far, :lion)
  tab
}

test "a phone's photo stands upright, lines up by its pins, and has no edge in the blend" {
  set_time_limit(120s)
  tab = open_with_discs()
  expect_discs(tab, near)
  blend = downloaded_blend(tab)
  var sharp = copy blend
  sharp.add(blend.blurred(3.0), weight: -1.0)
  for place in [(40.0, 44.0), (60.0, 44.0), (50.0, 68.0)] { expect_dark_spot(sharp, place, -0.05) }

  // Its edges are 180 pixels from the sides and the top.
  for along in 100..800 {
    for across in 160..290 {
      for (x, y) in [(across, along), (899 - across, along), (along, across)] {
        expect sharp.at(x, y).abs() < 0.006
      }
    }
  }
}

test "a file that can't be read gets a notice, and changes nothing" {
  set_time_limit(60s)
  tab = open_studio()
  put_creature(tab, :far, :lion)
  saved = tab.stored(:unsent, sketches_key)
  tab.add_file("cat.jpg", "image/jpeg", each(concat(["A cat."]), [], ring_png()[..40]))
  tab.drop_files(near, ["cat.jpg"])
  wait(500ms)
  expect tab.has_text(css(".toast"), "“cat.jpg” couldn’t be read. Choose a JPEG or a PNG.")
  expect tab.stored(:unsent, sketches_key) == saved and red_at(tab, near, 50.0, 50.0) == 255
  tab.click("Undo")
  expect tab.is_disabled("Undo") and not tab.is_checked(pins_switch)
}

test "of several files that are dropped together, only the first is tried" {
  set_time_limit(60s)
  tab = open_studio()
  svg = `<svg xmlns="http://www.w3.org/2000/svg" width="9" height="9"><circle r="9"/></svg>`
  tab.add_file("a.svg", "image/svg+xml", svg)
  tab.add_file("gray.png", "image/png", gray_png())
  tab.add_file("black.png", "image/png", png_of(9, 9, (_, _) => 0x000000FF))
  for (first, notices) in [("gray.png", 0), ("a.svg", 1)] {
    tab.drop_files(near, [first, "black.png"])
    wait(500ms)
    expect tab.count(css(".toast")) == notices
    expect red_at(tab, near, 50.0, 50.0) == 135 and is_inked(tab, near, 25.0, 65.0)
    expect red_at(tab, far, 50.0, 50.0) == 255 and tab.is_disabled("Clear the far picture")
  }

  expect tab.has_text(css(".toast"), "“a.svg” couldn’t be read.")
  tab.click("Undo")
  expect red_at(tab, near, 50.0, 50.0) == 255 and tab.is_disabled("Clear the near picture")
  expect tab.is_disabled("Undo")
}

test "a flat photo has nothing to show, and a transparent one is on paper" {
  set_time_limit(120s)
  tab = open_studio()
  put_creature(tab, :far, :lion)
  for (width, height, color) in [
    (90, 90, 0x808080FF), (131, 77, 0x4D4D4DFF), (7, 1900, 0xC0402080),
  ] {
    choose_file(tab, :near, "flat.png", png_of(width, height, (_, _) => u32(color)))
    expect lack(tab) == "The near pad has nothing to show in the blend."
    drag_pin(tab, :near, :second, (90.0, 80.0))
    expect lack(tab) == "The near pad has nothing to show in the blend."
  }

  // That last was a color, and is shown gray.
  middle = tab.bounding_box(near).width / 2.0
  shown = tab.color_at(near, middle, middle)
  expect shown.r < 200 and (shown.r - shown.g).abs() < 10 and (shown.r - shown.b).abs() < 10

  tab.add_file("ring.png", "image/png", ring_png())
  tab.drop_files(near, ["ring.png"])
  wait(800ms)
  expect has_ring(tab, near)
  expect tab.is_visible(role(:img, "Your blend"))
}

test "the example isn't offered while it could fill neither pad" {
  set_time_limit(60s)
  tab = open_studio()
  choose_file(tab, :near, "flat.png", png_of(90, 90, (_, _) => 0x808080FF))
  put_creature(tab, :far, :lion)
  expect lack(tab) == "The near pad has nothing to show in the blend."
  expect not tab.is_visible("Try an example")
  tab.click("Clear the far picture")
  expect tab.is_visible("Try an example")

  // Ink fills a pad too, until it's erased.
  draw_on(tab, far, [(50.0, 70.0)])
  expect not tab.is_visible("Try an example")
  tab.click("Eraser for the far picture")
  draw_on(tab, far, [(50.0, 70.0)])
  expect tab.is_visible("Try an example")
}

test "with a photo and a creature on the pads, every control is inside its column" {
  set_time_limit(120s)
  tab = open_studio()
  choose_file(tab, :near, "ring.png", ring_png())
  put_creature(tab, :far, :lion)
  drag_pin(tab, :near, :first, (-5.0, -5.0))
  drag_pin(tab, :far, :second, (105.0, 44.0))
  wait(300ms)
  for width in [320, 390, 538, 545, 896, 1280] {
    tab.resize(width, 800)
    expect_tidy_columns(tab)
  }
}

fn expect_photo_on_far_pad(tab: BrowserTab) {
  wait(500ms)
  expect_discs(tab, far)
  expect red_at(tab, far, 50.0, 80.0) < 25
  expect_pins(tab, :far, (37.5, 30.0), (62.5, 30.0))
}

test "a photo goes with its stroke and its pins through a swap, a reload and Undo" {
  set_time_limit(180s)
  tab = open_with_discs()
  draw_on(tab, near, [(30.0, 80.0), (70.0, 80.0)])
  tab.click("Swap")
  before = downloaded_pixels(tab)
  reopen_studio(tab)
  expect_photo_on_far_pad(tab)
  expect_creature(tab, near, :lion)
  expect downloaded_pixels(tab) == before

  put_creature(tab, :far, :owl)
  expect_creature(tab, far, :owl)
  expect red_at(tab, far, 50.0, 80.0) < 25
  expect_pins_at_start(tab, :far)
  tab.click("Undo")
  expect_photo_on_far_pad(tab)

  tab.click("Clear the far picture")
  expect red_at(tab, far, 50.0, 80.0) == 255
  expect_pins_at_start(tab, :far)
  tab.click("Undo")
  expect_photo_on_far_pad(tab)
}

test "the buttons say what they're for, where there's room only for their icons" {
  tab = open_studio()
  tab.resize(545, 800)
  tab.hover("Photo for the far picture")
  wait(1s)
  expect tab.texts(role(:tooltip)) == ["Choose a photo, or drop one on the pad"]
}
