// What she does to the pads while a photo is being read.
import random
import test_tabs { BrowserTab, css, role, wait }
import ../helpers/looking { red_at }
import ../helpers/opening { open_studio }
import ../helpers/outcome { downloaded_pixels }
import ../helpers/pads {
  choose_file, draw_on, far, near, pad_on, put_creature, put_eagle_and_lion, start_reading,
}
import ../helpers/photos { gray_png, png_of, sideways_jpeg }
import ../helpers/pinning { pin_head, pins_switch }
import ../helpers/png
import ../helpers/saves { saved_sketches, says_unsaved }
import ../studio/sketch { Side, Sketch, Sketches }

with test_tabs

fn pads_being_read(tab: BrowserTab) -> List<Side> {
  Side.all.filter(side => {
    tab.has_text(css(".sheet:nth-child({Int(side) + 1})"), "Your photo is being read…")
  })
}

// The near pad has the ram, and is reading a JPEG that's black on the left. The far one has the
// gray PNG and a stroke.
fn open_while_reading() -> BrowserTab {
  tab = open_studio()
  put_creature(tab, :near, :ram)
  choose_file(tab, :far, "gray.png", gray_png())
  draw_on(tab, far, [(50.0, 80.0)])
  start_reading(tab, :near, "large.jpg", sideways_jpeg(8064, 6048, (x, _) => if x < 4032 {
    0
  } else {
    128
  }))

  tab
}

fn halves(tab: BrowserTab, pad: Str) -> (Int, Int) {
  wait(500ms)
  (red_at(tab, pad, 10.0, 70.0), red_at(tab, pad, 90.0, 70.0))
}

fn has_png_and_stroke(tab: BrowserTab, pad: Str) -> Bool {
  halves(tab, pad) == (135, 135)
    and red_at(tab, pad, 25.0, 65.0) < 25
    and red_at(tab, pad, 50.0, 80.0) < 25
}

fn has_ram(tab: BrowserTab) -> Bool {
  wait(500ms)
  saved_sketches(tab).near == Sketch { backing: :creature(:ram) }
    and red_at(tab, near, 40.0, 44.3) < 40
}

test "a photo that's swapped while it's being read replaces the backing that she meant it to" {
  set_time_limit(120s)
  tab = open_while_reading()
  tab.click("Swap")
  expect has_png_and_stroke(tab, near) and halves(tab, far) == (14, 135)
  tab.click("Undo")
  expect has_png_and_stroke(tab, far) and halves(tab, near) == (14, 135)
  tab.click("Undo")
  expect has_png_and_stroke(tab, far) and has_ram(tab)
}

test "a photo can be cleared, undone or mirrored while it's being read" {
  set_time_limit(120s)
  tab = open_while_reading()
  match each(0..3) {
    0 => {
      tab.click("Clear the near picture")
      expect halves(tab, near) == (255, 255) and saved_sketches(tab).near == Sketch {}
    }
    1 => {
      tab.click("Undo")
      expect has_ram(tab)
      tab.click("Redo")
      expect halves(tab, near) == (14, 135)
    }
    else => {
      tab.click("Mirror the near picture")
      expect halves(tab, near) == (135, 14)
    }
  }

  expect has_png_and_stroke(tab, far)
}

test "the pad that a photo is on says that it's being read, until it has been" {
  set_time_limit(120s)
  tab = open_while_reading()
  expect pads_being_read(tab) == [:near]
  tab.click("Swap")
  expect pads_being_read(tab) == [:far]
  wait(500ms)
  expect pads_being_read(tab).is_empty()
}

test "a download that's asked for while a photo is being read has that photo in it" {
  set_time_limit(120s)
  tab = open_studio()
  put_eagle_and_lion(tab)
  griffin = downloaded_pixels(tab)
  checkers = sideways_jpeg(800, 600, (x, y) => 60 + 130 * ((x / 40 + y / 40) % 2))
  start_reading(tab, :near, "checkers.jpg", checkers)
  tab.click("Download")
  expect pads_being_read(tab) == [:near]
  wait(2s)
  [_, hasty] = tab.downloads() else panic("there weren't two downloads")
  patient = downloaded_pixels(tab)
  expect png.pixels_in(hasty.body) == patient and patient != griffin
}

type Act =
  | photo(shade: u32)
  | unreadable_file
  | creature
  | pen
  | eraser
  | clear
  | mirror
  | swap
  | undo
  | redo
  | switch
  | nudge_pin

const usual_acts: List<Act> = [
  :photo(0x404040FF), :photo(0xC0C0C0FF), :creature, :pen, :eraser, :clear, :mirror, :swap, :undo,
  :undo, :redo,
]

fn click_if_enabled(tab: BrowserTab, target: Str) {
  if tab.is_enabled(target) { tab.click(target) }
}

fn act_on(tab: BrowserTab, side: Side, act: Act) {
  match act {
    :photo(shade) => start_reading(tab, side, "flat.png", png_of(40, 1, (_, _) => shade))
    :unreadable_file => start_reading(tab, side, "cat.jpg", "A cat.")
    :creature => {
      tab.click("Creature for the {side.name} picture")
      tab.click(role(:menuitem, "Owl"))
    }
    :pen | :eraser => {
      tab.click("{if act == :pen { "Pen" } else { "Eraser" }} for the {side.name} picture")
      draw_on(tab, pad_on(side), [(20.0, 80.0)])
    }
    :clear => click_if_enabled(tab, "Clear the {side.name} picture")
    :mirror => click_if_enabled(tab, "Mirror the {side.name} picture")
    :swap => tab.click("Swap")
    :undo => click_if_enabled(tab, "Undo")
    :redo => tab.press("ctrl+shift+z")
    :switch => click_if_enabled(tab, pins_switch)
    :nudge_pin => if tab.is_checked(pins_switch) { tab.press_in(pin_head(side, :first), "down") }
  }
}

// What ends up saved, and then what each Undo that's left brings back.
fn outcome(acts: [(Side, Act)], browser: Str, acts_between_waits: Int) -> List<Sketches> {
  tab = open_studio(browser: browser)
  for i, (side, act) in acts {
    act_on(tab, side, act)
    if (i + 1) % acts_between_waits == 0 { wait(20ms) }
  }

  wait(20ms)
  var versions: List<Sketches> = [saved_sketches(tab)]
  while tab.is_enabled("Undo") {
    tab.click("Undo")
    versions.push(saved_sketches(tab))
  }

  tab.close()
  versions
}

test "how long photos take to read never changes the pads, nor what Undo brings back" {
  set_time_limit(180s)
  seed = each(0..4)
  var rng = random.new(seed)

  // Until a file turns out to be unreadable, it holds the switch and moves the pins as a photo
  // does.
  kinds = usual_acts + (if seed % 2 == 0 { [Act.switch, :nudge_pin] } else { [:unreadable_file] })
  acts = List.filled_by(40, i => {
    (Side.all[rng.below(2)], kinds[rng.below(if i % 8 == 0 { 2 } else { kinds.size })])
  })

  expect outcome(acts, "slow", 8) == outcome(acts, "quick", 1)
}

test "what she does while a photo is being read is called unsaved, until it's saved" {
  set_time_limit(60s)
  tab = open_studio()
  start_reading(tab, :near, "gray.png", gray_png())
  expect not says_unsaved(tab)
  draw_on(tab, near, [(50.0, 80.0)])
  expect red_at(tab, near, 50.0, 80.0) < 25 and says_unsaved(tab)
  expect has_png_and_stroke(tab, near) and not says_unsaved(tab)
}

test "a photo that's being read and another tab's stroke are both kept" {
  set_time_limit(60s)
  (tab, other) = (open_studio(), open_studio())
  start_reading(tab, :near, "gray.png", gray_png())
  tab.click("Swap")
  draw_on(other, near, [(50.0, 80.0)])
  for it in [tab, other] {
    expect has_png_and_stroke(it, far) and it.count(css(".toast")) == 0
  }
}

test "what waits for a photo is dropped if it would take away what another tab has saved since" {
  set_time_limit(120s)
  (tab, other) = (open_studio(), open_studio())
  put_creature(tab, :far, :lion)
  start_reading(tab, :near, "gray.png", gray_png())
  (hers, theirs) = each((Act.pen, Act.swap), (Act.pen, Act.creature), (Act.clear, Act.pen))
  act_on(tab, :near, hers)
  act_on(other, :near, theirs)
  saved = saved_sketches(other)
  wait(500ms)
  expect saved_sketches(tab) == saved and pads_being_read(tab).is_empty()
  expect tab.has_text(css(".toast"), "your unsaved changes here were dropped")
}
