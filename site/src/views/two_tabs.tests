// What becomes of her pads when two tabs save them, whether or not storage is full.
import json
import random
import test_tabs { BrowserTab, css, wait }
import ../helpers/looking { expect_creature, has_ring, is_inked, red_at }
import ../helpers/opening { open_studio, reopen_studio }
import ../helpers/pads { choose_file, draw_line, draw_on, far, near, put_creature }
import ../helpers/photos { gray_png, ring_png, sideways_jpeg }
import ../helpers/pinning { drag_pin, expect_pins, pins_switch }
import ../helpers/saves { saved_sketches, says_unsaved, sketches_key }
import ../studio/sketch { Sketch, Sketches, Spot, Stroke }

with test_tabs

const dropped = "Another tab saved the pads, so your unsaved changes here were dropped."

test "two tabs add to the same sketches, and neither can undo the other's stroke" {
  set_time_limit(60s)
  tab = open_studio()
  other = open_studio()
  draw_on(tab, near, [(50.0, 50.0)])
  draw_on(other, far, [(50.0, 50.0)])
  expect is_inked(tab, far, 50.0, 50.0) and is_inked(other, near, 50.0, 50.0)
  expect tab.is_disabled("Undo") and other.is_enabled("Undo")
}

test "two tabs share backings, pins and the switch" {
  set_time_limit(120s)
  (tab, other) = (open_studio(), open_studio())
  choose_file(tab, :near, "ring.png", ring_png())
  drag_pin(other, :near, :first, (22.5, 50.0))
  put_creature(other, :far, :wolf)
  for it in [tab, other] {
    expect has_ring(it, near) and it.is_checked(pins_switch)
    expect_creature(it, far, :wolf)
    expect_pins(it, :near, (22.5, 50.0), (60.0, 44.0))
  }
}

// A tab that's asleep may not be told of another's saves.
test "nothing that's done in one tab erases a stroke that it hasn't heard of" {
  set_time_limit(120s)
  tab = open_studio()
  draw_on(tab, near, [(50.0, 50.0)])
  tab.set_storage_full(each(false, true))
  for y in [20.0, 80.0] { draw_on(tab, near, [(50.0, y)]) }
  tab.click("Undo")
  tab.set_storage_full(false)
  corner = Sketch { strokes: [Stroke { tool: :brush, spots: [Spot { x: -90.0, y: -90.0 }] }] }
  theirs = json.encode(Sketches { far: corner })
  tab.store(:unsent, sketches_key, theirs, is_heard: false)
  step = each(
    "draw",
    "Undo",
    "Redo",
    "Swap",
    "Clear the near picture",
    "Mirror the near picture",
    "Try an example",
  )
  if step == "draw" { draw_on(tab, near, [(80.0, 80.0)]) } else { tab.click(step) }

  // Nor may it be lost by undoing that step.
  tab.press("ctrl+z")
  tab.press("ctrl+z")
  reopen_studio(tab)
  expect is_inked(tab, far, 5.0, 5.0)
}

test "nothing that's done in one tab takes away a photo that it hasn't heard of" {
  set_time_limit(120s)
  tab = open_studio()
  choose_file(tab, :far, "ring.png", ring_png())
  theirs = tab.stored(:unsent, sketches_key)
  tab.click("Clear the far picture")
  wait(300ms)
  tab.store(:unsent, sketches_key, theirs, is_heard: false)
  match each(0..4) {
    0 => tab.click(pins_switch)
    1 => tab.click("Try an example")
    2 => drag_pin(tab, :far, :first, (10.0, 10.0))
    else => choose_file(tab, :near, "ring.png", ring_png())
  }

  wait(500ms)
  expect has_ring(tab, far) and tab.is_checked(pins_switch)
}

test "a tab whose photo couldn't be saved takes up another's strokes, and says what it dropped" {
  set_time_limit(120s)
  (tab, other) = (open_studio(), open_studio())
  tab.set_storage_full(true)
  choose_file(tab, :near, "grain.jpg", sideways_jpeg(4000, 3000, (x, y) => 60 + (x * y) % 131))
  tab.set_storage_full(false)
  other.type("Flipping distance", "5")
  expect red_at(tab, near, 10.0, 50.0) < 220 and not tab.is_visible(dropped)

  for down in [20.0, 50.0, 80.0] { draw_line(other, far, down) }

  // She may not come back to the first tab for a while.
  wait(1m)
  expect [20.0, 50.0, 80.0].all(down => is_inked(tab, far, 50.0, down))
  expect red_at(tab, near, 10.0, 50.0) == 255 and tab.is_disabled("Undo")
  expect tab.count(css(".toast"), showing: dropped) == 1 and not other.is_visible(dropped)

  draw_line(tab, near, 30.0)
  for it in [tab, other] {
    for _ in 0..2 {
      expect is_inked(it, near, 50.0, 30.0)
        and [20.0, 50.0, 80.0].all(down => is_inked(it, far, 50.0, down))
      reopen_studio(it)
    }
  }
}

test "the notice of the failed save doesn't cover the news that her changes were dropped" {
  set_time_limit(60s)
  tab = open_studio()
  tab.set_storage_full(true)
  draw_line(tab, near, 20.0)
  tab.set_storage_full(false)
  tab.store(:unsent, sketches_key, "\{}")
  wait(1s)
  for width in [320, 390, 844] {
    tab.resize(width, 800)
    toast = tab.bounding_box(css(".toast"))
    expect toast.y + toast.height
      < tab.bounding_box(css("[role=alert]", showing: "couldn't be saved")).y - 8.0
  }
}

test "a stroke that couldn't be saved doesn't cost her the photo that another tab saves" {
  set_time_limit(120s)
  (tab, other) = (open_studio(), open_studio())
  tab.set_storage_full(true)
  draw_line(tab, near, 20.0)
  tab.set_storage_full(false)
  choose_file(other, :far, "gray.png", gray_png())
  draw_line(other, far, 80.0)
  draw_line(tab, near, 70.0)
  reopen_studio(tab)
  expect red_at(tab, far, 25.0, 65.0) < 25 and red_at(tab, far, 75.0, 65.0) == 135
  expect is_inked(tab, far, 50.0, 80.0)
    and is_inked(tab, near, 50.0, 70.0)
    and not is_inked(tab, near, 50.0, 20.0)
}

// In this model, a picture is a row of dots on the near pad, each given by how far across it is.
const dot_places = [10, 25, 40, 55, 70, 85]

type Move = dot(Int) | clear | undo | redo

data Model { shown: List<Int> = [], earlier: List<List<Int>> = [], later: List<List<Int>> = [] }

// Returns false if the move isn't offered.
fn Model.make(edit self, move: Move) -> Bool {
  match move {
    :undo => @later.push(replace(edit @shown, @earlier.pop() else return false))
    :redo => @earlier.push(replace(edit @shown, @later.pop() else return false))
    :dot(across) => self = Model { shown: @shown + [across], earlier: @earlier + [copy @shown] }
    :clear => {
      if @shown.is_empty() { return false }
      self = Model { earlier: @earlier + [copy @shown] }
    }
  }

  true
}

fn make(tab: BrowserTab, move: Move) {
  match move {
    :dot(across) => draw_on(tab, near, [(F64(across), 50.0)])
    :clear => tab.click("Clear the near picture")
    :undo => tab.click("Undo")
    :redo => tab.click("Redo")
  }
}

fn expect_as_modeled(tab: BrowserTab, model: Model) {
  for across in dot_places {
    expect is_inked(tab, near, F64(across), 50.0) == model.shown.has(across)
  }

  expect tab.is_disabled("Undo") == model.earlier.is_empty()
}

fn saved_dots(tab: BrowserTab) -> List<Int> {
  saved_sketches(tab).near.strokes.map(it => (50.5 + it.spots[0].x / 2.0).to_int_clamped(0, 100))
}

test "however storage fills and empties, each save builds on the one before, from either tab" {
  set_time_limit(120s)
  var rng = random.new(each(0..3))
  tabs = [open_studio(), open_studio()]
  var models = [Model {}, Model {}], saved: List<Int>? = none, is_full = false
  for _ in 0..60 {
    if rng.below(3) == 0 { is_full = not is_full }
    tabs[0].set_storage_full(is_full)
    (mover, dot) = (rng.below(2), Move.dot(dot_places[rng.below(6)]))
    move = [dot, dot, dot, :clear, :undo, :undo, :redo][rng.below(7)]
    if not models[mover].make(move) { continue }
    make(tabs[mover], move)
    if not is_full and models[mover].shown != saved {
      saved = models[mover].shown
      models[1 - mover] = Model { shown: models[mover].shown }
    }

    expect saved_dots(tabs[0]) == (saved else [])
    for i, tab in tabs {
      expect_as_modeled(tab, models[i])

      // She's told just when a reload would change what she sees.
      expect says_unsaved(tab) == (models[i].shown != (saved else []))
    }
  }
}
