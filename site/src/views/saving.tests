// What becomes of her pads when storage is full, or what's in it is damaged.
import test_tabs { BrowserTab, css, wait }
import ../helpers/looking { expect_creature, has_ring, is_inked, red_at }
import ../helpers/opening { open_studio, reopen_studio }
import ../helpers/outcome { lack }
import ../helpers/pads { choose_file, draw_line, draw_on, far, near, put_creature }
import ../helpers/photos { gray_png, png_of, ring_png }
import ../helpers/saves { says_unsaved, sketches_key, unsaved_words }

with test_tabs

test "with storage full she's told, and her strokes add up until there's room to save them" {
  tab = open_studio()
  draw_on(tab, near, [(20.0, 20.0)])
  tab.set_storage_full(true)
  for x in [40.0, 60.0, 80.0] { draw_on(tab, near, [(x, 20.0)]) }
  tab.click("Undo")
  expect tab.is_visible("Your changes couldn't be saved on this device.")
  tab.set_storage_full(false)
  draw_on(tab, far, [(50.0, 50.0)])
  reopen_studio(tab)
  expect [20.0, 40.0, 60.0, 80.0].map(x => is_inked(tab, near, x, 20.0))
    == [true, true, true, false]
}

test "with no room for a photo she's told, and what was saved before is intact" {
  set_time_limit(60s)
  tab = open_studio()
  choose_file(tab, :near, "ring.png", ring_png())
  tab.set_storage_full(true)
  choose_file(tab, :near, "flat.png", png_of(9, 9, (_, _) => 0x808080FF))
  expect tab.is_visible("Your changes couldn't be saved on this device.")
  expect red_at(tab, near, 50.0, 50.0) == 135
  reopen_studio(tab)
  expect has_ring(tab, near)
}

// They're measured from the heading, since a step may scroll the page.
fn places_of_pads(tab: BrowserTab) -> List<(F64, F64, F64)> {
  top = tab.bounding_box(css("h1")).y
  [near, far].map(pad => tab.bounding_box(pad)).map(it => (it.x, it.y - top, it.width))
}

test "she's told for as long as the pads aren't saved, and they stay where they were" {
  set_time_limit(120s)
  tab = open_studio()
  (width, height) = each((1280, 800), (390, 844))
  tab.resize(width, height)
  places = places_of_pads(tab)
  expect not says_unsaved(tab)
  tab.set_storage_full(true)
  draw_line(tab, near, 20.0)
  tab.click("Dismiss")
  for down in [30.0, 50.0, 60.0, 70.0] {
    expect says_unsaved(tab) and places_of_pads(tab) == places
    draw_line(tab, near, down)
  }

  choose_file(tab, :near, "gray.png", gray_png())
  wait(1m)
  expect says_unsaved(tab) and places_of_pads(tab) == places

  tab.set_storage_full(false)
  draw_line(tab, near, 80.0)
  expect not says_unsaved(tab) and places_of_pads(tab) == places
  reopen_studio(tab)
  expect [20.0, 30.0, 50.0, 60.0, 70.0, 80.0].all(down => is_inked(tab, near, 50.0, down))
  expect red_at(tab, near, 25.0, 65.0) < 25 and red_at(tab, near, 75.0, 65.0) == 135
}

test "those words are just under each pad, and cover nothing, in any window" {
  set_time_limit(120s)
  tab = open_studio()
  tab.set_storage_full(true)
  put_creature(tab, :near, :eagle)
  put_creature(tab, :far, :lion)
  tab.focus("Draw the near picture by keyboard")
  for width in [320, 390, 545, 844, 896, 1280] {
    tab.resize(width, 800)
    others =
      tab.bounding_boxes(css(".bench :is(canvas, button, input, h3), .key-pen:focus p, .tuner"))
    for i, pad in [near, far].map(it => tab.bounding_box(it)) {
      words = tab.bounding_boxes(unsaved_words)[i]
      expect words.x == pad.x and (words.y - pad.y - pad.height).abs() < 8.0
      expect not others.any(it => it.overlaps(words))
        and not tab.overflows_horizontally(unsaved_words)
    }
  }
}

test "a saved photo that's damaged costs her nothing else" {
  set_time_limit(60s)
  tab = open_studio()
  damaged = `{"backing": {"photo": {"jpeg": "AAAA"}}}`
  lion = `{"backing": {"creature": "lion"}}`
  tab.store(:unsent, sketches_key, "\{\"near\": {damaged}, \"far\": {lion}, \"is_pinned\": true}")
  wait(500ms)
  expect lack(tab) == "The near pad has nothing to show in the blend."
  expect_creature(tab, far, :lion)
}

test "saved sketches can't leave a pad waiting for a photo" {
  tab = open_studio()
  tab.store(:unsent, sketches_key, `{"near": {"backing": {"being_read": 1}}, "is_pinned": true}`)
  reopen_studio(tab)
  expect tab.is_disabled("Clear the near picture")
}

test "sketches that are cut short open as empty pads, with no notice, and she can save again" {
  set_time_limit(60s)
  tab = open_studio()
  tab.type("Picture width", "30")
  tab.click("Try an example")
  whole = tab.stored(:unsent, sketches_key) else panic("nothing is saved")
  tab.store(:unsent, sketches_key, whole.first_bytes(500), is_heard: false)
  reopen_studio(tab)
  expect tab.is_disabled("Clear the near picture") and tab.is_disabled("Clear the far picture")
  expect tab.texts(css(".toast, [role=alert]")).all(it => it.is_empty()) and not says_unsaved(tab)
  expect tab.value("Picture width") == "30"

  draw_line(tab, near, 50.0)
  expect not says_unsaved(tab)
  reopen_studio(tab)
  expect is_inked(tab, near, 50.0, 50.0)
}
