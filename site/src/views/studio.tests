import test_tabs { BoundingBox, BrowserTab, css, open_blank_tab, role, wait }
import ../helpers/blends { blend_at, blend_to_flip }
import ../helpers/looking { brightness, expect_to_show, red_at }
import ../helpers/opening { open_studio, reopen_studio }
import ../helpers/outcome { blend_notice }
import ../helpers/pads { draw_on, far, near }
import ../helpers/saves { open_after_run, save_run }
import ../picture/plane { Plane }
import ../studio/example
import ../studio/sketch { Sketches }

with test_tabs

const blend = role(:img, "Your blend")

// A small level line in the near picture's top left, and a small upright bar in the far one's
// bottom right. Once they're aligned, they make a cross.
fn draw_a_cross(tab: BrowserTab) {
  draw_on(tab, near, [(10.0, 10.0), (50.0, 10.0)])
  draw_on(tab, far, [(80.0, 50.0), (80.0, 90.0)])
  wait(300ms)
}

test "two sketches are centered and brought to one size, one as lines and one as blur" {
  tab = open_studio()
  draw_a_cross(tab)
  expect tab.texts(css(".sheet:has(canvas[aria-label='The near picture']) h3")) == ["Seen up close"]
  expect tab.texts(css(".sheet:has(canvas[aria-label='The far picture']) h3")) == ["Seen from afar"]
  background = brightness(tab, blend, 25.0, 25.0)

  // The bar is dark all through. The line has a dark edge and a pale one, which cancel from afar.
  for y in [20.0, 80.0] { expect brightness(tab, blend, 50.0, y) < background - 30 }
  pixel = 100.0 / tab.bounding_box(blend).width
  for x in [15.0, 85.0] {
    reds = List.filled_by(20, i => red_at(tab, blend, x, 50.0 + F64(i - 10) * pixel))
    expect reds.any(it => it < background - 40) and reds.any(it => it > background + 40)
    expect (reds.sum() / 20 - background).abs() < 10
  }
}

test "there's no blend until both pads have ink, nor once one has been erased" {
  tab = open_studio()
  draw_on(tab, near, [(50.0, 50.0)])
  wait(300ms)
  expect not tab.is_visible(blend)
    and tab.is_visible("Draw on both pads, and your blend appears here.")
  draw_on(tab, far, [(50.0, 50.0)])
  wait(300ms)
  expect tab.is_visible(blend)
  tab.click("Eraser for the near picture")
  draw_on(tab, near, [(50.0, 50.0)])
  wait(300ms)
  expect not tab.is_visible(blend)
}

test "the example makes a blend, and Undo takes back what it added" {
  tab = open_studio()
  tab.click("Brush for the near picture")
  draw_on(tab, near, [(5.0, 5.0)])
  tab.click("Try an example")
  wait(300ms)

  // This is the skull's eye.
  expect tab.is_visible(blend) and brightness(tab, far, 37.0, 45.0) < 50
  tab.click("Undo")
  expect brightness(tab, near, 5.0, 5.0) < 50 and brightness(tab, far, 37.0, 45.0) > 200
}

test "trying the example leaves the picture that she has drawn" {
  tab = open_studio()
  tab.click("Brush for the near picture")
  draw_on(tab, near, [(5.0, 5.0)])
  tab.click("Try an example")
  reopen_studio(tab)
  expect brightness(tab, near, 5.0, 5.0) < 50
}

test "a blend that's to flip farther off is blurred more" {
  tab = open_studio()
  draw_a_cross(tab)
  tab.type("Flipping distance", "2")
  wait(300ms)
  expect brightness(tab, blend, 20.0, 25.0) - brightness(tab, blend, 59.0, 25.0) < 4
  tab.type("Flipping distance", "7")
  wait(300ms)
  expect brightness(tab, blend, 20.0, 25.0) - brightness(tab, blend, 59.0, 25.0) > 8
}

test "the tuning goes by her flip, and says when a distance can't be had" {
  tab = open_after_run([6, 6, 6, 6, 0, 0])
  tab.click("Find your flip")
  tab.click("Make one of your own")
  expect tab.has_text(css(".basis"), "your own flip, at 171 pixels")
  expect tab.is_visible("It should flip at about 3.0 m.")

  // 171 pixels make 3.84 cycles a degree, so the cutoff runs out at 2.08 degrees and at 9.37.
  tab.type("Flipping distance", "8")
  expect tab.is_visible(
    "A picture this small can’t flip farther off than 5.0 m, so it’s tuned for that."
  )
  tab.type("Picture width", "40")
  tab.type("Flipping distance", "1")
  expect tab.is_visible("A picture this wide can’t flip nearer than 2.4 m, so it’s tuned for that.")
}

test "with no flip, the tuning is called a guess and no size is given" {
  tab = open_after_run([0, 0, 0, 0, 0, 0])
  tab.click("Draw your own")
  expect tab.texts(css(".basis"))
    == ["That’s a guess, since your own flip hasn’t been found. Find it now"]
  tab.click("Find it now")
  expect tab.is_visible("Go again")
}

fn expect_promise(tab: BrowserTab, meters: Str, picture: Plane) {
  wait(300ms)
  expect tab.has_text(css(".tuner [role=status]"), " {meters} m")
  expect_to_show(tab, blend, picture, 480)
}

test "her blend is the one that flips where the page says, through every kind of change" {
  set_time_limit(60s)
  sketches = example.sketches()
  tab = open_studio()
  tab.click("Try an example")
  expect_promise(tab, "3.0", blend_to_flip(sketches, 110.0, 18.0, 3.0))
  tab.type("Flipping distance", "4.5")
  expect_promise(tab, "4.5", blend_to_flip(sketches, 110.0, 18.0, 4.5))
  tab.type("Picture width", "40")
  expect_promise(tab, "4.5", blend_to_flip(sketches, 110.0, 40.0, 4.5))

  // She finishes a run in another tab.
  save_run(tab, [6, 6, 6, 6, 0, 0])
  expect_promise(tab, "4.5", blend_to_flip(sketches, 171.0, 40.0, 4.5))
  tab.type("Flipping distance", "1")
  expect_promise(tab, "2.4", blend_at(sketches, 36.0))

  // Each of these comes just as the blend for the one before is begun.
  tab.type("Flipping distance", "8")
  wait(120ms)
  tab.click("Swap")
  wait(120ms)
  tab.type("Picture width", "18")
  expect_promise(tab, "5.0", blend_at(Sketches { near: sketches.far, far: sketches.near }, 8.0))
}

test "on a phone, her blend starts out tuned for a small picture, nearer by" {
  tab = open_blank_tab()
  tab.resize(390, 800)
  tab.visit("/")
  tab.click("Draw your own")
  tab.click("Try an example")
  expect tab.value("Picture width") == "7"
  expect_promise(tab, "1.5", blend_to_flip(example.sketches(), 110.0, 7.0, 1.5))
}

fn draw_two_dots(tab: BrowserTab) {
  for place in [(20.0, 20.0), (80.0, 80.0)] { draw_on(tab, near, [place]) }
}

fn expect_notice(tab: BrowserTab, pad: Str) {
  expect tab.texts(blend_notice)
    == ["Your blend is pale because the {pad} pad has too little on it. Draw more there."]
}

fn expect_no_notice(tab: BrowserTab) {
  expect tab.is_visible(blend) and tab.texts(blend_notice).all(it => it.is_empty())
}

test "a pale blend gets a notice that names the pad with too little on it" {
  set_time_limit(60s)
  tab = open_studio()
  draw_two_dots(tab)

  // A screen reader has to know of it before it has anything to say.
  expect tab.count(blend_notice) == 1
  tab.click("Try an example")
  wait(300ms)
  expect_notice(tab, "near")
  expect tab.is_enabled("Show a friend") and tab.is_enabled("Download")

  // It goes with the blend that's on the screen, which is still the old one.
  tab.click("Swap")
  wait(100ms)
  expect_notice(tab, "near")
  wait(200ms)
  expect_notice(tab, "far")

  tab.click("Clear the far picture")
  wait(300ms)
  expect not tab.has_text(css(".bench"), "too little")
  tab.click("Pen for the far picture")
  angles = List.filled_by(33, i => F64(i) / 5.0)
  draw_on(tab, far, angles.map(it => (50.0 + 35.0 * it.cos(), 50.0 + 35.0 * it.sin())))
  tab.click("Swap")
  wait(300ms)
  expect_no_notice(tab)
}

test "the example's own two pictures get no notice" {
  tab = open_studio()
  tab.click("Try an example")
  wait(300ms)
  expect_no_notice(tab)
}

fn layout(tab: BrowserTab) -> List<BoundingBox> {
  tab.bounding_boxes(css("html, .bench canvas, .studio button, .studio input, h2, h3, hgroup p"))
}

test "the notice moves nothing and covers nothing, at any width" {
  set_time_limit(120s)
  tab = open_studio()
  draw_two_dots(tab)
  tab.click("Try an example")
  for width in [320, 545, 830, 896, 1280] {
    tab.resize(width, 800)
    tab.click("Brush for the near picture")
    wait(300ms)
    draw_on(tab, near, [(20.0, 20.0), (80.0, 20.0), (80.0, 80.0), (20.0, 80.0), (20.0, 20.0)])
    wait(300ms)
    expect_no_notice(tab)
    tab.press("ctrl+z")
    before = layout(tab)
    wait(300ms)
    expect_notice(tab, "near")
    expect layout(tab) == before
    expect not before[1..].any(it => it.overlaps(tab.bounding_box(blend_notice)))
  }
}
