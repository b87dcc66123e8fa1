// What she does to the pads while a photo is being read.
import test_tabs { BrowserTab, css, role, wait }
import ../looking {
  choose_file, draw_on, open_studio, put_creature, red_at, saved_sketches, start_reading,
}
import ../studio/sketch { Side, Sketch }
import ./photos { gray_png, sideways_jpeg }

with test_tabs

const near = role(:img, "The near picture")
const far = role(:img, "The far picture")

fn pads_being_read(tab: BrowserTab) -> List<Side> {
  Side.all.filter(side => {
    tab.has_text(css(".sheet:nth-child({Int(side) + 1})"), "Your photo is being read…")
  })
}

// The near pad has the ram, and is reading a JPEG that's black on the left. The far one has the
// gray PNG and a stroke.
fn open_while_reading() -> BrowserTab {
  tab = open_studio()
  put_creature(tab, :near, :ram)
  choose_file(tab, :far, "gray.png", gray_png())
  draw_on(tab, far, [(0.5, 0.8)])
  start_reading(tab, :near, "large.jpg", sideways_jpeg(8064, 6048, (x, _) => if x < 4032 {
    0
  } else {
    128
  }))

  tab
}

fn halves(tab: BrowserTab, pad: Str) -> (Int, Int) {
  wait(500ms)
  (red_at(tab, pad, 10.0, 70.0), red_at(tab, pad, 90.0, 70.0))
}

fn has_png_and_stroke(tab: BrowserTab, pad: Str) -> Bool {
  halves(tab, pad) == (135, 135)
    and red_at(tab, pad, 25.0, 65.0) < 25
    and red_at(tab, pad, 50.0, 80.0) < 25
}

fn has_ram(tab: BrowserTab) -> Bool {
  wait(500ms)
  saved_sketches(tab).near == Sketch { backing: :creature(:ram) }
    and red_at(tab, near, 40.0, 44.3) < 40
}

test "a photo that's swapped while it's being read replaces the backing that she meant it to" {
  set_time_limit(120s)
  tab = open_while_reading()
  tab.click("Swap")
  expect has_png_and_stroke(tab, near) and halves(tab, far) == (14, 135)
  tab.click("Undo")
  expect has_png_and_stroke(tab, far) and halves(tab, near) == (14, 135)
  tab.click("Undo")
  expect has_png_and_stroke(tab, far) and has_ram(tab)
}

test "a photo can be cleared, undone or mirrored while it's being read" {
  set_time_limit(120s)
  tab = open_while_reading()
  match each(0..3) {
    0 => {
      tab.click("Clear the near picture")
      expect halves(tab, near) == (255, 255) and saved_sketches(tab).near == Sketch {}
    }
    1 => {
      tab.click("Undo")
      expect has_ram(tab)
      tab.click("Redo")
      expect halves(tab, near) == (14, 135)
    }
    else => {
      tab.click("Mirror the near picture")
      expect halves(tab, near) == (135, 14)
    }
  }

  expect has_png_and_stroke(tab, far)
}

test "the pad that a photo is on says that it's being read, until it has been" {
  set_time_limit(120s)
  tab = open_while_reading()
  expect pads_being_read(tab) == [:near]
  tab.click("Swap")
  expect pads_being_read(tab) == [:far]
  wait(500ms)
  expect pads_being_read(tab).is_empty()
}
