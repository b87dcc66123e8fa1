import test_tabs { css, open_blank_tab, wait }
import ./helpers/blends { blend_with }
import ./helpers/looking { expect_to_show }
import ./helpers/playing { Seen, left_answer, look_at_glimpse, play, start_glimpses, watch_glimpse }
import ./helpers/saves { run_key, save_run }

with test_tabs

const flash = css(".stage canvas")

test "a glimpse comes after the cross, and lasts for 400 ms" {
  tab = start_glimpses()
  wait(650ms)
  expect not tab.is_visible(flash)
  wait(100ms)
  expect tab.is_visible(flash) and not tab.is_visible("Which did you see?")
  wait(300ms)
  expect tab.is_visible(flash)
  wait(100ms)
  expect not tab.is_visible(flash) and tab.is_visible("Which did you see?")
}

test "a whole run paints each blend once at each size, and finds where the player flips" {
  set_time_limit(180s)
  tab = start_glimpses()
  glimpses = play(tab, 100)
  for coarse in Animal.all {
    for size in [40, 60, 90, 140, 210, 320] {
      expect glimpses.count(it => it == Seen { coarse, size }) == 1
    }
  }

  // This is halfway from 90 to 140, by ratio.
  expect tab.is_visible("You flip at about 112 pixels.")
  tab.reload()
  tab.click("Find your flip")
  expect tab.is_visible("You flip at about 112 pixels.")
}

// A glimpse with too few pixels would lose its lines to the screen, and not to her eye.
test "on a dense screen, every glimpse is the whole blend, in all the pixels that the screen has" {
  set_time_limit(180s)
  blends = Animal.all.map(blend_with)
  tab = open_blank_tab()
  tab.resize(390, 800, pixel_ratio: 3.0)
  tab.visit("/")
  wait(200ms)
  tab.click("Find where you flip")
  tab.click("Start the glimpses")
  var glimpses = Set<Seen>()
  for _ in 0..36 {
    wait(900ms)
    seen = look_at_glimpse(tab)
    glimpses.add(seen)

    // The blend itself has 720 pixels, which the largest size would outdo.
    expect_to_show(tab, flash, blends[Int(seen.coarse.partner())], min(3 * seen.size, 720))
    wait(300ms)
    tab.press("left")
  }

  expect glimpses.size == 36
}

test "in a window that's too small for it, a glimpse still has its true size and its backdrop" {
  set_time_limit(180s)
  tab = start_glimpses()
  tab.resize(280, 480)
  var widths = List<F64>()
  for _ in 0..36 {
    wait(900ms)
    (picture, stage) = (tab.bounding_box(flash), tab.bounding_box(css(".stage")))
    widths.push(picture.width)
    expect picture.height == picture.width
    expect stage.y <= picture.y and picture.y + picture.height <= stage.y + stage.height
    wait(300ms)
    tab.press("left")
  }

  for size in [40.0, 60.0, 90.0, 140.0, 210.0, 320.0] { expect widths.count(it => it == size) == 6 }
}

test "on a phone that's on its side, the top of a glimpse isn't off the screen" {
  tab = start_glimpses()
  tab.resize(667, 320)
  wait(1200ms)
  tab.click(left_answer)
  wait(900ms)
  picture = tab.bounding_box(flash)

  // This is where the largest would begin.
  expect picture.y + picture.height / 2.0 - 160.0 >= -1.0
}

test "an answer that's early, doubled or held down counts for nothing" {
  tab = start_glimpses()
  tab.press("left")
  wait(900ms)
  tab.press("right")
  wait(300ms)
  expect tab.is_visible("Glimpse 1 of 36")
  tab.double_click(left_answer)
  expect tab.is_visible("Glimpse 2 of 36")
  wait(1200ms)
  tab.key_down("left")
  wait(1200ms)
  tab.key_repeat("left")
  expect tab.is_visible("Glimpse 3 of 36")
}

test "after a blink, the same glimpse is shown again" {
  tab = start_glimpses()
  first = watch_glimpse(tab)
  tab.click("I blinked")
  expect watch_glimpse(tab) == first and tab.is_visible("Glimpse 1 of 36")
}

test "a blink can't be claimed until the glimpse is over" {
  tab = start_glimpses()
  wait(900ms)
  tab.fire_event("I blinked", "click")
  wait(300ms)
  expect tab.is_visible("Which did you see?")
}

test "a glimpse that's interrupted waits, and takes no answer until it has been shown" {
  set_time_limit(60s)
  tab = start_glimpses()
  _ = watch_glimpse(tab)
  tab.press("right")
  if each(true, false) {
    tab.hide()
    wait(5s)
    tab.show()
  } else {
    tab.click("Look")
    wait(5s)
    tab.click("Find where you flip")
  }

  tab.press("left")
  tab.click("Carry on")
  _ = watch_glimpse(tab)
  expect tab.is_visible("Glimpse 2 of 36")
  tab.press("left")
  expect tab.is_visible("Glimpse 3 of 36")
}

test "a run can be played by the arrow keys, and gives its result even if storage is full" {
  set_time_limit(180s)
  tab = start_glimpses()
  tab.set_storage_full(true)
  _ = play(tab, 50, by_keys: true)
  expect tab.is_visible("You flip at about 49 pixels.")
  tab.click("Make one of your own")
  tab.click("Try an example")
  wait(300ms)
  expect tab.is_enabled("Download")
}

test "giving up throws the run away" {
  tab = start_glimpses()
  _ = watch_glimpse(tab)
  tab.press("right")
  tab.click("Give up")
  wait(2s)
  tab.click("Start the glimpses")
  expect tab.is_visible("Glimpse 1 of 36")
}

test "reloading ends a run, and nothing of it is kept" {
  tab = start_glimpses()
  _ = watch_glimpse(tab)
  tab.press("right")
  expect tab.is_visible("Glimpse 2 of 36")
  tab.reload()
  tab.click("Find your flip")
  expect tab.is_visible("Where does your eye flip?") and tab.stored(:unsent, run_key) is none
}

test "a run that's finished in another tab doesn't break into this one" {
  tab = start_glimpses()
  _ = watch_glimpse(tab)
  save_run(tab, [6, 6, 0, 0, 0, 0])
  tab.press("right")
  expect tab.is_visible("Glimpse 2 of 36")
  tab.click("Give up")
  expect tab.is_visible("You flip at about 73 pixels.")
}

test "each run comes in a new order, so that she can't learn it" {
  tab = start_glimpses()
  var openings = Set<Seen>()
  for _ in 0..4 {
    openings.add(watch_glimpse(tab))
    tab.click("Give up")
    tab.click("Start the glimpses")
  }

  expect openings.size > 1
}
