// Helpers that read a canvas as a person would, from its pixels alone.
import json
import test_tabs { BrowserTab, css, open_tab, role, wait }
import ./picture/backdrop { Gray }
import ./picture/ink
import ./picture/measuring { tones_of }
import ./picture/plane { Plane }
import ./press
import ./rules/animals { Animal, Pair }
import ./rules/run { Run, sizes }
import ./studio/pins { Pin }
import ./studio/sketch { BackingPixels, Side, Sketch, Sketches }
import ./views/png

pub const left_answer = css(".answers button:first-child")

// Opens the page, and waits for its pictures to be made.
pub fn open_page(browser: Str = "tab") -> BrowserTab {
  tab = open_tab("/", browser: browser)
  wait(200ms)
  tab
}

pub fn open_studio(browser: Str = "tab") -> BrowserTab {
  tab = open_page(browser: browser)
  tab.click("Draw your own")
  tab
}

pub fn reopen_studio(tab: BrowserTab) {
  tab.reload()
  tab.click("Draw your own")
  wait(500ms)
}

pub fn saved_sketches(tab: BrowserTab) -> Sketches {
  json.decode<Sketches>(tab.stored(:unsent, "eagle-lion-sketches") else "\{}")
}

// The saved text of a run in which this many of the six answers at each size were coarse.
pub fn saved_run(coarse_counts: [Int]) -> Text {
  var run = Run(1)
  while run.current() is some(trial) {
    step = sizes.find(trial.size) else panic("no such size")
    run.name(if Int(trial.fine) < coarse_counts[step] { trial.coarse() } else { trial.fine })
  }

  json.fill(`{"run": ?}`, run)
}

pub fn save_run(tab: BrowserTab, coarse_counts: [Int]) {
  tab.store(:unsent, "eagle-lion-run", saved_run(coarse_counts))
}

pub fn open_after_run(coarse_counts: [Int]) -> BrowserTab {
  tab = open_tab("/")
  save_run(tab, coarse_counts)
  tab.reload()
  wait(200ms)
  tab
}

// The mean red of a short upright run of pixels, at a place given in shares of the canvas's side.
pub fn brightness(tab: BrowserTab, canvas: Str, x: F64, y: F64) -> Int {
  side = tab.bounding_box(canvas).width
  [0.0, 1.0, 2.0, 3.0, 4.0].sum(down => tab.color_at(canvas, x * side, y * side + down).r) / 5
}

// Which of a pair is in a blend's blur. Of each pair, one has a pale background and one a dark one.
pub fn animal_in_blur(tab: BrowserTab, canvas: Str, pair: Pair) -> Animal {
  pale: Animal = match pair {
    :griffin => :lion
    :owlbear => :owl
    :woolf => :wolf
  }

  if brightness(tab, canvas, 0.03, 0.03) > 160 { pale } else { pale.partner() }
}

// The blend that has this animal in its lines. press.tests checks what's in it.
pub fn blend_with(fine: Animal) -> Plane { press.prints_of(fine).blend.value }

// The blend that's seen from `meters` away just as a run's are at `flip_size`. This works it out
// apart from the tuning: a CSS pixel is 0.0213 degrees, and a run's blends divide at 14 cycles.
pub fn blend_to_flip(sketches: Sketches, flip_size: F64, centimeters: F64, meters: F64) -> Plane {
  pixels = 2.0 * (centimeters / 100.0).atan2(2.0 * meters).to_degrees() / 0.0213
  blend_at(sketches, 14.0 * pixels / flip_size)
}

pub fn blend_at(sketches: Sketches, cutoff: F64) -> Plane {
  pixels = BackingPixels { near: creature_under(sketches.near), far: creature_under(sketches.far) }
  made = press.blend_of(sketches, pixels, cutoff).blend() else panic("a sketch is blank")
  made.picture.value
}

fn creature_under(drawn: Sketch) -> Frozen<Gray>? {
  if drawn.backing is some(:creature(animal)) { Frozen.of(press.backing_of(animal)) } else { none }
}

// Expects a canvas to be `side` of the screen's pixels wide, and to hold this very picture, which
// it checks at a dozen scattered pixels.
pub fn expect_to_show(tab: BrowserTab, canvas: Str, picture: Plane, side: Int) {
  expect tab.attribute(canvas, "width") == "{side}" and tab.attribute(canvas, "height") == "{side}"
  bytes = ink.print(picture.shrunk(side))
  scale = tab.bounding_box(canvas).width / F64(side)
  for i in 0..12 {
    (x, y) = (side * (2 * i + 3) / 29, side * (i * 5 % 12 * 2 + 3) / 29)
    shown = tab.color_at(canvas, (F64(x) + 0.5) * scale, (F64(y) + 0.5) * scale)
    at = 4 * (y * side + x)
    expect (shown.r, shown.g, shown.b) == (Int(bytes[at]), Int(bytes[at + 1]), Int(bytes[at + 2]))
  }
}

pub fn start_glimpses() -> BrowserTab {
  tab = open_page()
  tab.click("Find where you flip")
  tab.click("Start the glimpses")
  tab
}

// Drags across a pad, through places that are given in shares of its side.
pub fn draw_on(tab: BrowserTab, pad: Str, places: [(F64, F64)]) {
  side = tab.bounding_box(pad).width
  for i, (x, y) in places {
    tab.point_at(pad, x * side, y * side)
    if i == 0 { tab.pointer_down() }
  }

  tab.pointer_up()
}

pub fn put_creature(tab: BrowserTab, side: Side, animal: Animal) {
  tab.click("Creature for the {side.name} picture")
  tab.click(role(:menuitem, animal.title))
  wait(400ms)
}

// The red of one pixel, at a place given in hundredths of the pad.
pub fn red_at(tab: BrowserTab, pad: Str, across: F64, down: F64) -> Int {
  side = tab.bounding_box(pad).width
  tab.color_at(pad, across * side / 100.0, down * side / 100.0).r
}

// The file is being read until the test next waits.
pub fn start_reading(tab: BrowserTab, side: Side, name: Str, contents: [u8]) {
  tab.add_file(name, if name.ends_with(".png") { "image/png" } else { "image/jpeg" }, contents)
  tab.type(css(".sheet:nth-child({Int(side) + 1}) input[type=file]"), name)
}

pub fn choose_file(tab: BrowserTab, side: Side, name: Str, contents: [u8]) {
  start_reading(tab, side, name, contents)
  wait(500ms)
}

pub const pins_switch = role(:switch, "Line up by pins")

pub fn pin_head(side: Side, pin: Pin) -> Text {
  css("[aria-label='Pin {pin.number} on the {side.name} picture']")
}

// Where the ring at a pin's point is on the screen, across and down, in hundredths of its pad.
fn pin_place(tab: BrowserTab, side: Side, pin: Pin) -> (F64, F64) {
  pad = tab.bounding_box(role(:img, "The {side.name} picture"))
  ring = tab.bounding_boxes(css("#pins-{side.name} circle"))[Int(pin)]
  (x, y) = (ring.x + ring.width / 2.0 - pad.x, ring.y + ring.height / 2.0 - pad.y)
  (100.0 * x / pad.width, 100.0 * y / pad.height)
}

pub fn expect_pins(tab: BrowserTab, side: Side, first: (F64, F64), second: (F64, F64)) {
  for (pin, expected) in [(Pin.first, first), (Pin.second, second)] {
    (x, y) = pin_place(tab, side, pin)
    expect x.is_near(expected.0, 0.4) and y.is_near(expected.1, 0.4)
  }
}

// Drags a pin by its head, in two moves, as far as should bring its point to `goal`.
pub fn drag_pin(tab: BrowserTab, side: Side, pin: Pin, goal: (F64, F64)) {
  tab.hover(pin_head(side, pin))
  canvas = role(:img, "The {side.name} picture")
  (pad, head) = (tab.bounding_box(canvas), tab.bounding_box(pin_head(side, pin)))
  (x, y) = pin_place(tab, side, pin)
  tab.pointer_down()
  for share in [0.5, 1.0] {
    across = head.x + head.width / 2.0 - pad.x + share * (goal.0 - x) * pad.width / 100.0
    down = head.y + head.height / 2.0 - pad.y + share * (goal.1 - y) * pad.height / 100.0
    tab.point_at(canvas, across, down)
  }

  tab.pointer_up()
}

pub fn downloaded_pixels(tab: BrowserTab) -> List<u8> {
  wait(300ms)
  tab.click("Download")
  wait(1s)
  png.pixels_in((tab.downloads().last() else panic("there was no download")).body)
}

pub fn downloaded_blend(tab: BrowserTab) -> Plane { tones_of(downloaded_pixels(tab), 900) }

// What's shown in place of a blend, which a screen reader is told too.
pub fn lack(tab: BrowserTab) -> Text {
  wait(300ms)
  expect tab.is_disabled("Download") and not tab.is_visible(role(:img, "Your blend"))
  expect tab.texts(css(".waiting p")) == tab.texts(css(".bench [role=status]"))
  tab.texts(css(".waiting p")).join("")
}

// Expects every control of the pads and the blend to be inside its own column.
pub fn expect_tidy_columns(tab: BrowserTab) {
  expect not tab.overflows_horizontally(css("html"))
  for number in 1..=3 {
    sheet = ".sheet:nth-child({number})"
    column = tab.bounding_box(css(sheet))
    controls = tab.bounding_boxes(css("{sheet} :is(h3, button, .segmented, [tabindex])"))
    expect controls.size > 1
    for box in controls {
      expect box.x > column.x - 0.5 and box.x + box.width < column.x + column.width + 0.5
    }
  }
}

pub data Seen { coarse: Animal, size: Int }

// Says what's really on the screen during a glimpse.
pub fn look_at_glimpse(tab: BrowserTab) -> Seen {
  canvas = css(".stage canvas")
  label = tab.name_of(left_answer)
  pair = Pair.all.first_where(it => it.first.title == label) else panic("no such pair")
  size = tab.bounding_box(canvas).width.to_int() else panic("no width")
  Seen { coarse: animal_in_blur(tab, canvas, pair), size }
}

// Watches a glimpse from its cross to its question.
pub fn watch_glimpse(tab: BrowserTab) -> Seen {
  wait(900ms)
  seen = look_at_glimpse(tab)
  wait(300ms)
  seen
}

// Plays a whole run as someone who sees the blur in any picture that's narrower than `limit`.
pub fn play(tab: BrowserTab, limit: Int, by_keys: Bool = false) -> List<Seen> {
  var glimpses = List<Seen>()
  for _ in 0..36 {
    seen = watch_glimpse(tab)
    answer = if seen.size < limit { seen.coarse.title } else { seen.coarse.partner().title }
    if by_keys {
      tab.press(if tab.name_of(left_answer) == answer { "left" } else { "right" })
    } else {
      tab.click(answer)
    }

    glimpses.push(seen)
  }

  glimpses
}

// Plays a run from its result or its briefing, and stops at its result.
pub fn play_run(tab: BrowserTab, limit: Int) {
  tab.click("Find your flip")
  wait(200ms)
  tab.click(if tab.is_visible("Go again") { "Go again" } else { "Start the glimpses" })
  _ = play(tab, limit)
}
