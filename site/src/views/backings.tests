import test_tabs { BrowserTab, css, role }
import ../creatures/creatures
import ../looking {
  blend_to_flip, brightness, downloaded_blend, downloaded_pixels, draw_on, expect_pins,
  expect_to_show, open_page, pins_switch, put_creature,
}
import ../picture/ink
import ../picture/measuring { expect_dark_spot }
import ../studio/sketch { Sketch, Sketches }

with test_tabs

const near = role(:img, "The near picture")
const far = role(:img, "The far picture")
const notice = css(".bench [role=status]")

fn open_studio() -> BrowserTab {
  tab = open_page()
  tab.click("Draw your own")
  tab
}

fn expect_pins_at_start(tab: BrowserTab, side: Side) {
  expect_pins(tab, side, (40.0, 44.0), (60.0, 44.0))
}

fn red_at(tab: BrowserTab, pad: Str, across: F64, down: F64) -> Int {
  side = tab.bounding_box(pad).width
  tab.color_at(pad, across * side / 100.0, down * side / 100.0).r
}

// Compares four places along the top of the pad with the creature's portrait.
fn expect_creature(tab: BrowserTab, pad: Str, animal: Animal) {
  portrait = creatures.portrait(animal, 200).blurred(2.0)
  for i in 0..4 {
    tone = portrait.at(6 + 60 * i, 3)
    expect (F64(brightness(tab, pad, 0.03 + 0.3 * F64(i), 0.01)) - 14.0 - 241.0 * tone).abs() < 20.0
  }
}

test "a creature turns pins on at its pupils, and the example and another creature line up with it" {
  set_time_limit(120s)
  tab = open_studio()
  put_creature(tab, :near, :eagle)
  expect tab.is_checked(pins_switch) and tab.is_disabled(pins_switch)
  expect_pins_at_start(tab, :near)
  expect red_at(tab, near, 40.0, 44.3) < 40 and red_at(tab, near, 60.0, 44.3) < 40

  tab.click("Try an example")
  expect_creature(tab, near, :eagle)
  expect_pins(tab, :far, (36.5, 44.75), (63.5, 44.75))
  soft = downloaded_blend(tab).blurred(12.0)
  for x in [40.0, 60.0] { expect_dark_spot(soft, (x, 44.0), 0.25, within: 6.0) }

  tab.click("Clear the far picture")
  put_creature(tab, :far, :lion)
  expect_creature(tab, far, :lion)
  expect tab.texts(notice).all(it => it.is_empty())

  // The griffin is made here with no pins in it, from just the two creatures.
  griffin = blend_to_flip(
    Sketches { near: backed_by(:eagle), far: backed_by(:lion), is_pinned: true },
    110.0,
    18.0,
    3.0,
  )
  expect downloaded_pixels(tab) == ink.print(griffin)
  tab.click("Show a friend")
  expect_to_show(tab, role(:img, "The blend, at full size"), griffin, 900)
}

fn backed_by(animal: Animal) -> Sketch { Sketch { backing: :creature(animal) } }

test "she draws and erases over a creature, and the switch is free once it's cleared" {
  set_time_limit(60s)
  tab = open_studio()
  put_creature(tab, :far, :ram)
  draw_on(tab, far, [(0.1, 0.1)])
  tab.click("Eraser for the far picture")
  draw_on(tab, far, [(0.9, 0.1)])
  expect red_at(tab, far, 10.0, 10.0) == 14 and red_at(tab, far, 90.0, 10.0) == 255
  tab.click("Clear the far picture")
  expect red_at(tab, far, 10.0, 10.0) == 255 and red_at(tab, far, 40.0, 44.3) == 255
  expect tab.is_checked(pins_switch) and tab.is_enabled(pins_switch)

  // The backing and the switch came on in one step.
  for _ in 0..4 { tab.click("Undo") }
  expect not tab.is_checked(pins_switch) and tab.is_disabled("Undo")
}
