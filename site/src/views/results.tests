import json
import test_tabs { css, role, wait }
import ../helpers/blends { blend_with }
import ../helpers/looking { expect_to_show }
import ../helpers/opening { open_page }
import ../helpers/saves { open_after_run, run_key }
import ../rules/run { Run }

with test_tabs

test "the chart has every answer, and the flip is drawn and shown at its size" {
  tab = open_after_run([6, 5, 4, 1, 0, 0])
  tab.click("Find your flip")

  // Sixteen coarse answers put the flip a sixth of the way from 90 to 140.
  expect tab.is_visible("You flip at about 97 pixels.")
  expect tab.has_text(css(".lead"), "Smaller than that, you mostly saw the animal in the blur.")
  expect tab.has_text(css(".lead"), "That size holds for this screen, from where you sat.")
  expect tab.bounding_box(role(:img, "A griffin at your flip")).width == 97.0
  expect tab.is_visible(role(:img, "At 60 pixels: blur 5, lines 1"))
  expect tab.texts(css("figcaption .coarse")) == ["● You saw the blur"]
  expect tab.texts(css("figcaption .fine")) == ["○ You saw the lines"]
  for i, coarse in [6, 5, 4, 1, 0, 0] {
    expect tab.count(css("svg g:nth-of-type({i + 1}) circle.coarse")) == coarse
    expect tab.count(css("svg g:nth-of-type({i + 1}) circle.fine")) == 6 - coarse
  }

  labels = tab.bounding_boxes(css("svg g text")).map(it => it.x + it.width / 2.0)
  line = tab.bounding_box(css("text.flip"))
  expect (line.x + line.width / 2.0).is_near(labels[2] + (labels[3] - labels[2]) / 6.0, 2.0)
}

test "the result's griffin has the eagle in its lines, as its caption says" {
  tab = open_after_run([6, 6, 6, 0, 0, 0])
  tab.click("Find your flip")
  expect tab.texts(css(".edge figcaption"))
    == ["A griffin at just that size. Lean in for the eagle, and back for the lion."]
  expect_to_show(tab, css(".edge canvas"), blend_with(:eagle), 112)
}

test "no size is reported unless the player flipped" {
  set_time_limit(60s)
  (counts, words, advice) = each(
    ([0, 0, 0, 0, 0, 0], "You saw the lines every time.", "Sit farther back"),
    ([6, 6, 6, 6, 6, 6], "You saw the blur every time.", "Come a little closer"),
    ([3, 3, 3, 3, 3, 3], "No clear flip this time.", "Keep your distance steady"),
  )

  tab = open_after_run(counts)
  tab.click("Find your flip")
  expect tab.texts(css("h2")) == [words] and tab.has_text(css(".lead"), advice)
  expect not tab.has_text(css(".results"), "this screen")
  expect tab.count(css(".flip")) == 0 and tab.count(css(".edge")) == 0
  tab.click("Make one of your own")
  expect tab.has_text(css(".basis"), "That’s a guess")
}

test "giving up on a second run keeps the first one's result" {
  tab = open_after_run([6, 6, 0, 0, 0, 0])
  tab.click("Find your flip")
  tab.click("Go again")
  wait(1200ms)
  tab.press("left")
  tab.click("Give up")
  expect tab.is_visible("You flip at about 73 pixels.")
}

test "a saved run that's been tampered with isn't reported" {
  tab = open_after_run([6, 6, 0, 0, 0, 0])
  saved = tab.stored(:unsent, run_key) else panic("nothing is saved")
  tab.store(:unsent, run_key, saved.replace("eagle", "lion"))
  tab.reload()
  tab.click("Find your flip")
  expect tab.is_visible("Where does your eye flip?")
}

test "a saved run that's a glimpse short isn't reported, however clear its flip" {
  var run = Run(1)
  for trial in copy run.trials[..35] {
    run.name(if trial.size < 100 { trial.coarse() } else { trial.fine })
  }

  tab = open_page()
  tab.store(:unsent, run_key, json.fill(`{"run": ?}`, run))
  tab.click("Find your flip")
  expect tab.is_visible("Where does your eye flip?")
}
