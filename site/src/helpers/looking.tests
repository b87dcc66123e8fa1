// Reads a canvas as a person would, from its pixels alone.
import test_tabs { BrowserTab }
import ../picture/ink
import ../picture/plane { Plane }
import ../rules/animals { Animal, Pair }

// The red of one pixel, at a place given in hundredths of the pad.
pub fn red_at(tab: BrowserTab, pad: Str, across: F64, down: F64) -> Int {
  side = tab.bounding_box(pad).width
  tab.color_at(pad, across * side / 100.0, down * side / 100.0).r
}

// The mean red of a short upright run of pixels, at a place given in shares of the canvas's side.
pub fn brightness(tab: BrowserTab, canvas: Str, x: F64, y: F64) -> Int {
  side = tab.bounding_box(canvas).width
  [0.0, 1.0, 2.0, 3.0, 4.0].sum(down => tab.color_at(canvas, x * side, y * side + down).r) / 5
}

// Which of a pair is in a blend's blur. Of each pair, one has a pale background and one a dark one.
pub fn animal_in_blur(tab: BrowserTab, canvas: Str, pair: Pair) -> Animal {
  pale: Animal = match pair {
    :griffin => :lion
    :owlbear => :owl
    :woolf => :wolf
  }

  if brightness(tab, canvas, 0.03, 0.03) > 160 { pale } else { pale.partner() }
}

// Expects a canvas to be `side` of the screen's pixels wide, and to hold this very picture, which
// it checks at a dozen scattered pixels.
pub fn expect_to_show(tab: BrowserTab, canvas: Str, picture: Plane, side: Int) {
  expect tab.attribute(canvas, "width") == "{side}" and tab.attribute(canvas, "height") == "{side}"
  bytes = ink.print(picture.shrunk(side))
  scale = tab.bounding_box(canvas).width / F64(side)
  for i in 0..12 {
    (x, y) = (side * (2 * i + 3) / 29, side * (i * 5 % 12 * 2 + 3) / 29)
    shown = tab.color_at(canvas, (F64(x) + 0.5) * scale, (F64(y) + 0.5) * scale)
    at = 4 * (y * side + x)
    expect (shown.r, shown.g, shown.b) == (Int(bytes[at]), Int(bytes[at + 1]), Int(bytes[at + 2]))
  }
}
