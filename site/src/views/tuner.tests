import test_tabs { BrowserTab, css, open_blank_tab, wait }
import ../helpers/blends { blend_to_flip }
import ../helpers/looking { expect_to_show }
import ../helpers/opening { open_page, open_studio, reopen_studio }
import ../helpers/playing { play_run }
import ../helpers/saves {
  distance_key, flip_key, open_after_run, run_key, save_run, saved_run, sketches_key, width_key,
}
import ../helpers/sliding { set_sliders, slider_values }
import ../studio/example

with test_tabs

// She names the blur in any glimpse that's narrower than these.
const flip_at_73 = 70
const flip_at_112 = 100
const lines_only = 0

const run_of_73 = [6, 6, 0, 0, 0, 0]
const run_of_112 = [6, 6, 6, 0, 0, 0]
const run_of_lines = [0, 0, 0, 0, 0, 0]

const guess = "That’s a guess, since your own flip hasn’t been found. Find it now"
const unsaved_result = "This result isn’t saved, so a reload would lose it."
const unsaved_tuning = "This tuning isn’t saved."

fn by_latest(size: Int) -> Text {
  "That’s going by your own flip, at {size} pixels. Your friend’s eyes may differ."
}

fn by_earlier(size: Int) -> Text {
  "That’s going by your own flip, at {size} pixels, from an earlier run. Your friend’s eyes may differ."
}

fn basis(tab: BrowserTab) -> Text {
  tab.click("Draw your own")
  tab.texts(css(".basis")).join("")
}

fn expect_lines_result(tab: BrowserTab) {
  tab.click("Find your flip")
  expect tab.texts(css("h2")) == ["You saw the lines every time."]
  expect not tab.has_text(css(".results"), "pixels") and tab.count(css(".edge, .flip")) == 0
}

fn expect_no_farther_than(tab: BrowserTab, meters: Str) {
  expect tab.is_visible(
    "A picture this small can’t flip farther off than {meters} m, so it’s tuned for that."
  )
}

test "her flip outlasts runs that find none, until another run finds one" {
  set_time_limit(300s)
  tab = open_page()
  play_run(tab, flip_at_73)
  set_sliders(tab, "10", "8")
  expect basis(tab) == by_latest(73)
  expect_no_farther_than(tab, "6.4")
  for _ in 0..2 { play_run(tab, lines_only) }

  for _ in 0..2 {
    expect_lines_result(tab)
    expect basis(tab) == by_earlier(73) and slider_values(tab) == ("10", "8")
    expect_no_farther_than(tab, "6.4")
    tab.reload()
  }

  play_run(tab, flip_at_112)
  expect tab.is_visible("You flip at about 112 pixels.")
  expect tab.has_text(css(".lead"), "for this screen")
  expect basis(tab) == by_latest(112)
  expect_no_farther_than(tab, "4.2")

  // The 73 is gone for good, even if the result that replaced it is damaged.
  tab.store(:local, run_key, saved_run(run_of_73))
  tab.store(:unsent, run_key, "damaged")
  tab.reload()
  expect basis(tab) == by_earlier(112)
}

test "a flip that an older page saved is kept too, and is checked when it's loaded" {
  set_time_limit(120s)
  tab = open_page()
  tab.store(each(:unsent, :local), run_key, saved_run(run_of_73))
  tab.reload()
  play_run(tab, lines_only)
  tab.reload()
  expect basis(tab) == by_earlier(73)
  tab.click("Try an example")
  wait(300ms)
  expect_to_show(tab, css(".wall canvas"), blend_to_flip(example.sketches(), 73.0, 18.0, 3.0), 480)

  kept = tab.stored(:unsent, flip_key) else panic("nothing is kept")
  tab.store(:unsent, flip_key, kept.replace("eagle", "lion"))
  tab.reload()
  expect_lines_result(tab)
  expect basis(tab) == guess
}

test "a kept run counts only if it's whole and finds a size" {
  set_time_limit(60s)
  tab = open_after_run([3, 3, 3, 3, 3, 3])
  tab.store(:unsent, flip_key, saved_run(run_of_73))
  expect basis(tab) == by_earlier(73)

  // The text ends with the run's last reading.
  a_glimpse_short = saved_run(run_of_73).cut_last(',').0 + `]}}`
  tab.store(:unsent, flip_key, each(a_glimpse_short, saved_run(run_of_lines), "73"))
  tab.reload()
  expect basis(tab) == guess
}

// A tab that's asleep may not be told of another's saves.
test "a run with no flip keeps the one that another tab found, even unheard" {
  set_time_limit(120s)
  tab = open_page()
  save_run(tab, run_of_lines)
  tab.store(:unsent, flip_key, saved_run(run_of_73))
  key = each(run_key, flip_key)
  tab.store(:unsent, key, saved_run(run_of_112), is_heard: false)
  play_run(tab, lines_only)
  tab.reload()
  expect basis(tab) == by_earlier(112)
}

test "with storage full, a run with no flip is shown, and doesn't cost her the saved one" {
  set_time_limit(120s)
  tab = open_after_run(run_of_73)
  tab.set_storage_full(true)
  play_run(tab, lines_only)
  expect_lines_result(tab)
  expect basis(tab) == by_earlier(73)
  tab.reload()
  expect basis(tab) == by_latest(73)
}

test "a run that couldn't be saved never replaces the flip that another tab finds later" {
  set_time_limit(180s)
  (tab, other) = (open_page(), open_page())
  tab.set_storage_full(true)
  play_run(tab, flip_at_73)
  tab.click("Dismiss")
  expect tab.is_visible("You flip at about 73 pixels.") and tab.is_visible(unsaved_result)
  tab.set_storage_full(false)
  play_run(other, flip_at_112)
  expect not tab.is_visible(unsaved_result) and not other.is_visible(unsaved_result)
  play_run(tab, lines_only)
  for it in [tab, other] {
    expect basis(it) == by_earlier(112)
    it.reload()
    expect basis(it) == by_earlier(112)
  }
}

// Storage that's nearly full may have had room for just one of the other tab's two saves.
test "whichever of its saves worked, another tab's flip outlasts an unsaved one, even unheard" {
  set_time_limit(180s)
  (key, is_heard) = (each(run_key, flip_key), each(true, false))
  tab = open_page()
  tab.set_storage_full(true)
  play_run(tab, flip_at_73)
  tab.set_storage_full(false)
  tab.store(:unsent, key, saved_run(run_of_112), is_heard: is_heard)
  play_run(tab, lines_only)
  tab.reload()
  expect basis(tab) == by_earlier(112)
}

test "a flip that couldn't be saved outlasts another tab's run without one" {
  set_time_limit(120s)
  tab = open_page()
  tab.set_storage_full(true)
  play_run(tab, flip_at_73)
  tab.set_storage_full(false)
  save_run(tab, run_of_lines)
  expect_lines_result(tab)
  expect basis(tab) == by_earlier(73)
}

test "a slider that couldn't be saved gives way to another tab's" {
  set_time_limit(60s)
  (tab, other) = (open_page(), open_page())
  tab.set_storage_full(true)
  set_sliders(tab, "30", "5")
  tab.set_storage_full(false)
  set_sliders(other, "10", "2")
  expect slider_values(tab) == ("10", "2")
}

test "the result and the tuner each say that they aren't saved just when a reload changes them" {
  set_time_limit(180s)
  tab = open_after_run(run_of_73)
  tab.set_storage_full(true)
  match each(0..4) {
    0 => play_run(tab, flip_at_112)
    1 => play_run(tab, lines_only)
    2 => set_sliders(tab, "30", "3")
    else => set_sliders(tab, "18", "5")
  }

  tab.click("Dismiss")
  (before, is_told) = (result_and_tuning(tab), warnings(tab))
  tab.reload()
  after = result_and_tuning(tab)
  expect is_told == (after.0 != before.0, after.1 != before.1) and warnings(tab) == (false, false)
}

fn result_and_tuning(tab: BrowserTab) -> (List<Text>, ((Text, Text), Text)) {
  tab.click("Find your flip")
  (tab.texts(css("h2")), (slider_values(tab), basis(tab).replace(", from an earlier run", "")))
}

fn warnings(tab: BrowserTab) -> (Bool, Bool) {
  tab.click("Find your flip")
  of_result = tab.is_visible(unsaved_result)
  tab.click("Draw your own")
  (of_result, tab.is_visible(unsaved_tuning))
}

test "after a reload, the same sketches give the same blend" {
  set_time_limit(60s)
  tab = open_page()
  set_sliders(tab, "25", "4.7")
  tab.click("Try an example")
  tab.reload()
  expect slider_values(tab) == ("25", "4.7") and tab.texts(css(".tuner b")) == ["4.7 m", "25 cm"]
  wait(300ms)
  expect_to_show(tab, css(".wall canvas"), blend_to_flip(example.sketches(), 110.0, 25.0, 4.7), 480)
}

fn open_in_window(width: Int, height: Int) -> BrowserTab {
  tab = open_blank_tab()
  tab.resize(width, height)
  tab.visit("/")
  tab.click("Draw your own")
  tab
}

fn reload_in_window(tab: BrowserTab, width: Int, height: Int) {
  tab.resize(width, height)
  reopen_studio(tab)
}

test "once she has set the distance, turning her phone doesn't change the width" {
  set_time_limit(60s)
  tab = open_in_window(390, 844)
  tab.type("Flipping distance", "1.6")
  reload_in_window(tab, 844, 390)
  expect slider_values(tab) == ("7", "1.6") and tab.is_visible("It should flip at about 1.6 m.")
}

test "once she has set the width, a narrow window doesn't change the distance" {
  set_time_limit(60s)
  tab = open_in_window(1280, 800)
  tab.type("Picture width", "20")
  reload_in_window(tab, 390, 844)
  expect slider_values(tab) == ("20", "3") and tab.is_visible("It should flip at about 3.0 m.")
}

test "until she moves a slider, both have the defaults for her window" {
  set_time_limit(60s)
  tab = open_in_window(390, 844)
  expect slider_values(tab) == ("7", "1.5")
  reload_in_window(tab, 844, 390)
  expect slider_values(tab) == ("18", "3")
}

type Past = nothing | saved_by_older_page | saved_unheard | damaged | moved_while_full

test "whatever the other slider's past, moving one keeps both as she saw them, and what was saved" {
  set_time_limit(120s)
  (moved, other, other_key) = each(
    ("Picture width", "Flipping distance", distance_key),
    ("Flipping distance", "Picture width", width_key),
  )

  past = each(Past.all)
  tab = open_in_window(390, 844)
  match past {
    :nothing => {}
    :saved_by_older_page => tab.store(:unsent, other_key, "6")
    :saved_unheard => tab.store(:unsent, other_key, "6", is_heard: false)
    :damaged => tab.store(:unsent, other_key, "wide")
    :moved_while_full => {
      tab.set_storage_full(true)
      tab.type(other, "6")
      tab.set_storage_full(false)
    }
  }

  tab.type(moved, "5")
  expect (tab.value(other) == "6") == (past is not :nothing | :damaged)
  seen = slider_values(tab)
  reload_in_window(tab, 844, 390)
  expect slider_values(tab) == seen and tab.value(moved) == "5"
}

test "a slider's move that failed to save is saved with the next move of the other" {
  set_time_limit(60s)
  tab = open_studio()
  tab.type("Picture width", "9")
  tab.set_storage_full(true)
  tab.type("Picture width", "30")
  expect tab.is_visible(unsaved_tuning)
  tab.set_storage_full(false)
  tab.type("Flipping distance", "5")
  expect not tab.is_visible(unsaved_tuning)
  reopen_studio(tab)
  expect tab.texts(css(".tuner b")) == ["5.0 m", "30 cm"]
}

test "a slider whose saved value is damaged or out of range has its default, and nothing else is lost" {
  set_time_limit(120s)
  tab = open_after_run(run_of_73)
  tab.click("Draw your own")
  tab.click("Try an example")
  sketches = tab.stored(:unsent, sketches_key)
  for (key, text, expected) in [
    (width_key, "600", ("18", "8")),
    (width_key, "4", ("18", "8")),
    (width_key, "wide", ("18", "8")),
    (distance_key, "8.1", ("10", "3")),
    (distance_key, "0", ("10", "3")),
    (distance_key, "null", ("10", "3")),
  ] {
    set_sliders(tab, "10", "8")
    tab.store(:unsent, key, text)
    tab.reload()
    expect slider_values(tab) == expected and basis(tab) == by_latest(73)
    expect tab.stored(:unsent, sketches_key) == sketches
  }

  wait(300ms)
  expect_to_show(tab, css(".wall canvas"), blend_to_flip(example.sketches(), 73.0, 10.0, 3.0), 480)
}

test "moving a slider isn't a step for Undo" {
  tab = open_page()
  set_sliders(tab, "10", "8")
  expect tab.is_disabled("Undo")
  tab.click("Try an example")
  set_sliders(tab, "30", "5")
  tab.click("Undo")
  expect slider_values(tab) == ("30", "5") and tab.is_disabled("Clear the near picture")
}

test "two tabs each move a slider, and neither undoes the other's" {
  set_time_limit(60s)
  (tab, other) = (open_studio(), open_studio())
  tab.type("Picture width", "30")
  other.type("Flipping distance", "5")
  expect slider_values(tab) == ("30", "5") and slider_values(other) == ("30", "5")
}

test "the sliders still move when storage is full" {
  tab = open_page()
  tab.set_storage_full(true)
  set_sliders(tab, "30", "5")
  expect tab.texts(css(".tuner b")) == ["5.0 m", "30 cm"]
}
