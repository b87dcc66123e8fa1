// What the eraser does to a backing that's there, and to one that comes later.
import crc
import random
import test_tabs { BrowserTab }
import ../helpers/looking { red_at }
import ../helpers/opening { open_studio, reopen_studio }
import ../helpers/outcome { downloaded_pixels }
import ../helpers/pads { choose_file, draw_on, far, near, put_creature, put_eagle_and_lion }
import ../helpers/photos { gray_png }
import ../helpers/saves { sketches_key }
import ../helpers/sliding { set_sliders }

with test_tabs

// The pad's reds.
const ink = 14
const gray = 135
const paper = 255

fn draw_with(tab: BrowserTab, tool: Str, places: [(F64, F64)]) {
  tab.click("{tool} for the near picture")
  draw_on(tab, near, places)
}

// The reds in and around the bar that the eraser leaves across a creature's eyes.
fn eye_samples(tab: BrowserTab) -> List<Int> {
  List.filled_by(60, i => red_at(tab, near, 24.0 + 0.9 * F64(i), 38.0 + F64(i * 5 % 13)))
}

test "an eagle on a pad whose line was erased is the same as on an untouched pad" {
  set_time_limit(120s)
  tab = open_studio()
  put_creature(tab, :far, :lion)
  put_creature(tab, :near, :eagle)
  (on_pad, download) = (eye_samples(tab), downloaded_pixels(tab))
  tab.click("Undo")
  for tool in ["Pen", "Eraser"] { draw_with(tab, tool, [(30.0, 44.0), (70.0, 44.0)]) }
  put_creature(tab, :near, :eagle)
  expect eye_samples(tab) == on_pad and downloaded_pixels(tab) == download
}

test "old erasing on the far pad leaves its layer whole, through Mirror, Swap and a reload" {
  set_time_limit(120s)
  (tab, untouched) = (open_studio(), open_studio(browser: "other"))
  for tool in ["Brush", "Eraser"] {
    tab.click("{tool} for the far picture")
    draw_on(tab, far, [(30.0, 44.0), (70.0, 44.0)])
  }

  for it in [tab, untouched] {
    put_eagle_and_lion(it)
    set_sliders(it, "20", "4")
  }

  whole = downloaded_pixels(untouched)
  expect downloaded_pixels(tab) == whole
  for step in ["Mirror the far picture", "Swap", "Mirror the near picture", "Swap"] {
    tab.click(step)
  }

  reopen_studio(tab)
  expect downloaded_pixels(tab) == whole
}

fn line_and_dots(tab: BrowserTab) -> List<Int> {
  [(30.0, 60.0), (70.0, 60.0), (50.0, 60.0), (50.0, 75.0)].map(((x, y)) => red_at(tab, near, x, y))
}

test "erasing still hides its ink on a new photo, and paints paper only on the one that was there" {
  set_time_limit(120s)
  tab = open_studio()
  draw_with(tab, "Pen", [(20.0, 60.0), (80.0, 60.0)])
  draw_with(tab, "Eraser", [(50.0, 60.0)])
  choose_file(tab, :near, "gray.png", gray_png())
  expect line_and_dots(tab) == [ink, ink, gray, gray]
  reopen_studio(tab)
  expect line_and_dots(tab) == [ink, ink, gray, gray]

  draw_with(tab, "Eraser", [(50.0, 75.0)])
  expect line_and_dots(tab) == [ink, ink, gray, paper]
  choose_file(tab, :near, "gray.png", gray_png())
  expect line_and_dots(tab) == [ink, ink, gray, gray]
  tab.click("Undo")
  expect line_and_dots(tab) == [ink, ink, gray, paper]
}

// These are all in a part of the pad that the gray PNG covers evenly.
fn middle_samples(tab: BrowserTab) -> List<Int> {
  List.filled_by(80, i => red_at(tab, near, 40.0 + F64(i * 7 % 31), 55.0 + F64(i) * 0.3))
}

// The pad is painted apart from the blend, so it's asked what change.tests asks of that.
test "on the pad too, a new photo is whole, under just the ink that was showing" {
  set_time_limit(120s)
  var rng = random.new(each(0..2))
  (tab, on_paper) = (open_studio(), open_studio(browser: "other"))
  for _ in 0..3 {
    for tool in ["Brush", "Eraser", "Pen", "Brush", "Eraser", "Pen"][rng.below(3)..] {
      places = List.filled_by(2, _ => (40.0 + 30.0 * rng.float(), 55.0 + 25.0 * rng.float()))
      for it in [tab, on_paper] { draw_with(it, tool, places) }
    }

    choose_file(tab, :near, "gray.png", gray_png())
    through_ink = middle_samples(on_paper)
    for i, red in middle_samples(tab) {
      expect (red - (ink + (through_ink[i] - ink) * (gray - ink) / (paper - ink))).abs() <= 3
    }
  }
}

// The eagle, chosen after a line was drawn and erased, as the page saved it while that left a bar.
const saved_with_bar = """
  \{"near": \{"strokes": [
    \{"tool": "pen", "spots": [\{"x": -40, "y": -12}, \{"x": 40, "y": -12}]},
    \{"tool": "eraser", "spots": [\{"x": -40, "y": -12}, \{"x": 40, "y": -12}]}
  ], "backing": \{"creature": "eagle"}, "is_mirrored": false},
  "far": \{"backing": \{"creature": "lion"}}, "is_pinned": true}
  """

test "an eagle that an older page saved with a white bar keeps it, until it's chosen again" {
  set_time_limit(120s)
  tab = open_studio()
  tab.store(:unsent, sketches_key, saved_with_bar)
  reopen_studio(tab)
  expect [40.0, 50.0, 60.0].all(across => red_at(tab, near, across, 44.3) == paper)

  // The page of that time gave this checksum.
  expect crc.crc32(0, downloaded_pixels(tab)) == 778_790_910

  put_creature(tab, :near, :eagle)
  (on_pad, download) = (eye_samples(tab), downloaded_pixels(tab))
  tab.click("Clear the near picture")
  put_creature(tab, :near, :eagle)
  expect eye_samples(tab) == on_pad and downloaded_pixels(tab) == download
}
