// Draws on the pads, and puts backings on them.
import test_tabs { BrowserTab, css, role, wait }
import ../rules/animals { Animal }
import ../studio/sketch { Side }

pub const near = role(:img, "The near picture")
pub const far = role(:img, "The far picture")

pub fn pad_on(side: Side) -> Text {
  if side == :near { near } else { far }
}

// Drags across a pad, through places that are given in hundredths of its side.
pub fn draw_on(tab: BrowserTab, pad: Str, places: [(F64, F64)]) {
  side = tab.bounding_box(pad).width
  for i, (x, y) in places {
    tab.point_at(pad, x * side / 100.0, y * side / 100.0)
    if i == 0 { tab.pointer_down() }
  }

  tab.pointer_up()
}

// A level line across the middle fifth of a pad.
pub fn draw_line(tab: BrowserTab, pad: Str, down: F64) {
  draw_on(tab, pad, [(40.0, down), (60.0, down)])
}

pub fn put_creature(tab: BrowserTab, side: Side, animal: Animal) {
  tab.click("Creature for the {side.name} picture")
  tab.click(role(:menuitem, animal.title))
  wait(400ms)
}

// The file is being read until the test next waits.
pub fn start_reading(tab: BrowserTab, side: Side, name: Str, contents: [u8]) {
  tab.add_file(name, if name.ends_with(".png") { "image/png" } else { "image/jpeg" }, contents)
  tab.type(css(".sheet:nth-child({Int(side) + 1}) input[type=file]"), name)
}

pub fn choose_file(tab: BrowserTab, side: Side, name: Str, contents: [u8]) {
  start_reading(tab, side, name, contents)
  wait(500ms)
}

pub fn put_eagle_and_lion(tab: BrowserTab) {
  put_creature(tab, :near, :eagle)
  put_creature(tab, :far, :lion)
}
