// Reads a canvas as a person would, from its pixels alone. In all these helpers, a place is across
// and down, in hundredths of a canvas's side.
import test_tabs { BrowserTab }
import ../creatures/creatures
import ../picture/ink
import ../picture/plane { Plane }
import ../rules/animals { Animal, Pair }

pub fn red_at(tab: BrowserTab, canvas: Str, across: F64, down: F64) -> Int {
  side = tab.bounding_box(canvas).width
  tab.color_at(canvas, across * side / 100.0, down * side / 100.0).r
}

pub fn is_inked(tab: BrowserTab, pad: Str, across: F64, down: F64) -> Bool {
  red_at(tab, pad, across, down) < 50
}

// The mean red of five pixels, from a place downward.
pub fn brightness(tab: BrowserTab, canvas: Str, across: F64, down: F64) -> Int {
  side = tab.bounding_box(canvas).width
  (x, y) = (across * side / 100.0, down * side / 100.0)
  [0.0, 1.0, 2.0, 3.0, 4.0].sum(lower => tab.color_at(canvas, x, y + lower).r) / 5
}

// Which of a pair is in a blend's blur. Of each pair, one has a pale background and one a dark one.
pub fn animal_in_blur(tab: BrowserTab, canvas: Str, pair: Pair) -> Animal {
  pale: Animal = match pair {
    :griffin => :lion
    :owlbear => :owl
    :woolf => :wolf
  }

  if brightness(tab, canvas, 3.0, 3.0) > 160 { pale } else { pale.partner() }
}

// Expects a canvas to be `side` of the screen's pixels wide, and to hold this very picture, which
// it checks at a dozen scattered pixels.
pub fn expect_to_show(tab: BrowserTab, canvas: Str, picture: Plane, side: Int) {
  expect tab.attribute(canvas, "width") == "{side}" and tab.attribute(canvas, "height") == "{side}"
  bytes = ink.print(picture.shrunk(side))
  scale = tab.bounding_box(canvas).width / F64(side)
  for i in 0..12 {
    (x, y) = (side * (2 * i + 3) / 29, side * (i * 5 % 12 * 2 + 3) / 29)
    shown = tab.color_at(canvas, (F64(x) + 0.5) * scale, (F64(y) + 0.5) * scale)
    at = 4 * (y * side + x)
    expect (shown.r, shown.g, shown.b) == (Int(bytes[at]), Int(bytes[at + 1]), Int(bytes[at + 2]))
  }
}

// Whether the pad shows `ring_png`, on paper.
pub fn has_ring(tab: BrowserTab, pad: Str) -> Bool {
  [5.0, 22.5, 50.0, 77.5].map(x => red_at(tab, pad, x, 50.0)) == [255, 14, 255, 14]
}

// Compares four places along the top of the pad with the creature's portrait.
pub fn expect_creature(tab: BrowserTab, pad: Str, animal: Animal) {
  portrait = creatures.portrait(animal, 200).blurred(2.0)
  for i in 0..4 {
    tone = portrait.at(6 + 60 * i, 3)
    expect (F64(brightness(tab, pad, 3.0 + 30.0 * F64(i), 1.0)) - 14.0 - 241.0 * tone).abs() < 20.0
  }
}
