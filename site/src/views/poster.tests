import crc
import json { Json }
import test_tabs { BrowserTab, css, role, wait }
import ../helpers/blends { blend_at, blend_to_flip, blend_with, eagle_and_lion }
import ../helpers/looking { animal_in_blur, brightness, expect_to_show }
import ../helpers/opening { open_page, open_studio, reopen_studio }
import ../helpers/outcome { downloaded_pixels }
import ../helpers/pads { draw_on, near, put_eagle_and_lion }
import ../helpers/pinning { pins_switch }
import ../helpers/playing { play_run }
import ../helpers/png
import ../helpers/saves { sketches_key }
import ../helpers/sliding { set_sliders }
import ../picture/ink
import ../studio/example
import ../studio/sketch { Stroke }

with test_tabs

const poster = role(:img, "The blend, at full size")

fn open_example() -> BrowserTab {
  tab = open_studio()
  expect tab.is_disabled("Show a friend") and tab.is_disabled("Download")
  tab.click("Try an example")
  wait(300ms)
  tab
}

test "the creature that's chosen fills the window, until Escape" {
  tab = open_page()
  tab.click("Swap near and far")
  tab.click("Show a friend")
  expect animal_in_blur(tab, poster, :griffin) == :eagle
  expect_to_show(tab, poster, blend_with(:lion), 720)
  expect tab.bounding_box(poster).height == 800.0 - 72.0
  tab.press("escape")
  expect not tab.is_visible(poster)
}

test "her own blend is shown with the distance that it's really tuned for" {
  tab = open_example()
  tab.type("Flipping distance", "0.5")
  tab.click("Show a friend")
  wait(300ms)
  expect tab.is_visible(
    "Start close, and walk backward. If this is 18 cm wide, it should flip at about 1.7 m. That’s a guess."
  )

  // The skull's cheekbone is darker than the corner.
  expect brightness(tab, poster, 20.0, 52.0) < brightness(tab, poster, 3.0, 3.0) - 15
  expect_to_show(tab, poster, blend_at(example.sketches(), 36.0), 900)
}

test "a download is a PNG of the blend as it's now tuned, however soon it's asked for" {
  tab = open_example()
  tab.click("Download")
  wait(1s)
  tab.type("Flipping distance", "6")
  tab.click("Download")
  wait(1s)
  tab.click("Download")
  wait(1s)
  [first, hasty, patient] = tab.downloads() else panic("there weren't three downloads")
  expect first.name == "blend-18cm-flips-at-3.0m-guess.png"
    and hasty.name == "blend-18cm-flips-at-6.0m-guess.png"
  expect first.body[1..4] == "PNG".bytes and first.body.be32(16) == 900
  expect hasty.body == patient.body and hasty.body != first.body
}

test "a download has, in every pixel, the blend that flips where its name says" {
  tab = open_example()
  tab.type("Picture width", "25")
  tab.type("Flipping distance", "5")
  tab.click("Download")
  wait(1s)
  [file] = tab.downloads() else panic("there wasn't one download")
  expect file.name == "blend-25cm-flips-at-5.0m-guess.png"
  expect png.pixels_in(file.body) == ink.print(blend_to_flip(example.sketches(), 110.0, 25.0, 5.0))
  expect png.pixels_per_meter(file.body) == 3600
}

// README.md gives this as its example.
test "an eagle and a lion, 20 cm wide, are handed over to flip at 4 m" {
  set_time_limit(60s)
  tab = open_studio()
  put_eagle_and_lion(tab)
  set_sliders(tab, "20", "4")
  expect tab.is_visible("It should flip at about 4.0 m.")
  pixels = downloaded_pixels(tab)
  [file] = tab.downloads() else panic("there wasn't one download")
  expect file.name == "blend-20cm-flips-at-4.0m-guess.png"
  expect file.body.be32(16) == 900 and png.pixels_per_meter(file.body) == 4500
  expect pixels == ink.print(blend_to_flip(eagle_and_lion(), 110.0, 20.0, 4.0))
}

test "when a distance can't be had, the poster and the download give the one that can" {
  tab = open_example()
  tab.type("Picture width", "40")
  tab.type("Flipping distance", "1")
  expect tab.texts(css(".tuner b")) == ["1.0 m", "40 cm"]

  // With a flip at 110 pixels, 36 cycles take 6.02 degrees, as 40 cm do from 3.8 m.
  tab.click("Download")
  wait(1s)
  expect tab.downloads().map(it => it.name) == ["blend-40cm-flips-at-3.8m-guess.png"]
  tab.click("Show a friend")
  expect tab.has_text(css(".advice"), "If this is 40 cm wide, it should flip at about 3.8 m.")
}

// Expects the poster's whole advice, and the name, the pixels across and the density of a download.
fn expect_handover(tab: BrowserTab, promise: Str, name: Str, pixels_per_meter: Int) {
  tab.click("Draw your own")
  tab.click("Show a friend")
  expect tab.texts(css(".advice p")) == ["Start close, and walk backward. {promise}"]
  tab.click("Close")
  tab.click("Download")
  wait(1s)
  file = tab.downloads().last() else panic("there was no download")
  expect file.name == name and file.body.be32(16) == 900
  expect png.pixels_per_meter(file.body) == pixels_per_meter
}

test "with no flip, the poster and the download say that they're a guess" {
  set_time_limit(60s)
  tab = open_example()
  tab.type("Picture width", "30")
  tab.type("Flipping distance", "5")
  promise = "If this is 30 cm wide, it should flip at about 5.0 m. That’s a guess."
  expect_handover(tab, promise, "blend-30cm-flips-at-5.0m-guess.png", 3000)
}

test "with a flip, from her latest run or an earlier one, they say nothing of a guess" {
  set_time_limit(120s)
  tab = open_example()
  promise = "If this is 18 cm wide, it should flip at about 3.0 m."
  for limit in [100, 0] {
    play_run(tab, limit)
    expect_handover(tab, promise, "blend-18cm-flips-at-3.0m.png", 5000)
  }
}

// A sketch as the page saved it before there were pins.
data OldSketch { strokes: List<Stroke> }
OldSketch is Json

test "sketches from before pins give the same download, but a small circle's line stays thin" {
  set_time_limit(60s)
  tab = open_page()
  sun = OldSketch { strokes: example.sketches().near.strokes }
  skull = OldSketch { strokes: example.sketches().far.strokes }
  tab.store(:unsent, sketches_key, json.fill(`{"near": ?, "far": ?}`, sun, skull))
  reopen_studio(tab)
  expect not tab.is_checked(pins_switch)

  // The page of that time gave this checksum.
  expect crc.crc32(0, downloaded_pixels(tab)) == 1_140_221_666

  tab.click("Clear the near picture")
  angles = List.filled_by(33, i => F64(i) / 5.0)
  circle = angles.map(it => (50.0 + 7.5 * it.cos(), 50.0 + 7.5 * it.sin()))
  draw_on(tab, near, circle)

  // The circle's left side crosses the middle row here, and its line has a pale rim on each side.
  pixels = downloaded_pixels(tab)
  reds = List.filled_by(100, x => Int(pixels[4 * (450 * 900 + 60 + x)]))
  steps = List.filled_by(98, x => x).sorted_by(x => reds[x + 2] - reds[x])
  expect 11 <= steps[97] - steps[0] <= 13
}
