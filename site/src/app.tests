import test_tabs { becomes_true, css, open_tab, role, wait }
import ./creatures/creatures
import ./helpers/blends { blend_with }
import ./helpers/looking { animal_in_blur, brightness, expect_to_show }
import ./helpers/opening { open_page, reopen_studio }
import ./helpers/pads { draw_on, far, near }
import ./helpers/playing { start_glimpses }
import ./helpers/saves { open_after_run, run_key, save_run, sketches_key }
import ./picture/blend { on_middle_tone }
import ./rules/animals { Pair }

with test_tabs

test "the page opens on a griffin, with the eagle in its lines and the lion in its blur" {
  tab = open_page()
  griffin = role(:img, "A blend with an eagle in its lines and a lion in its blur")
  expect tab.is_visible("Eagle near, lion far.")
  expect animal_in_blur(tab, griffin, :griffin) == :lion
  expect animal_in_blur(tab, css(".copies canvas:last-child"), :griffin) == :lion
  expect tab.bounding_boxes(css(".copies canvas")).map(it => it.width) == [180.0, 110.0, 68.0, 42.0]
}

test "another pair can be chosen, and its layers swapped" {
  tab = open_page()
  tab.click("Wolf in wool")
  expect tab.is_visible("Wolf near, ram far.")
  expect animal_in_blur(tab, css(".wall canvas"), :woolf) == :ram
  tab.click("Swap near and far")
  expect tab.is_visible("Ram near, wolf far.")
  expect animal_in_blur(tab, css(".wall canvas"), :woolf) == :wolf
}

test "the gallery shows the blend that it names, and each small copy is the very same picture" {
  set_time_limit(60s)
  tab = open_page()
  for pair in Pair.all {
    tab.click(pair.title)
    for (fine, coarse) in [(pair.first, pair.second), (pair.second, pair.first)] {
      expect tab.is_visible("{fine.title} near, {coarse.name} far.")
      expect tab.has_text(css(".lead"), "draw {fine.noun}. Its blur paints {coarse.noun}.")
      picture = blend_with(fine)
      expect_to_show(tab, css(".wall canvas"), picture, 480)
      for i, width in [180, 110, 68, 42] {
        expect_to_show(tab, css(".copies canvas:nth-child({i + 1})"), picture, width)
      }

      tab.click("Swap near and far")
    }
  }
}

test "a blend that isn't made yet is blank, and no run starts until they all are" {
  tab = open_tab("/")
  wall = css(".wall canvas")
  expect becomes_true(1s, () => tab.attribute(wall, "width") == "480")
  tab.click("Wolf in wool")
  expect tab.attribute(wall, "aria-busy") == "true" and tab.color_at(wall, 240.0, 240.0).a == 0
  tab.click("Find where you flip")
  expect tab.is_disabled("Start the glimpses")
  wait(200ms)
  expect tab.is_enabled("Start the glimpses")
}

test "the briefing shows each animal under its own name" {
  tab = open_page()
  tab.click("Find where you flip")
  for animal in Animal.all {
    expect_to_show(tab, role(:img, animal.title), creatures.portrait(animal, 300), 170)
  }
}

test "the method shows each animal and the layer that's taken from it" {
  tab = open_page()
  corner = ["The eagle", "The eagle’s lines", "The lion’s blur", "The lion"].map(name => {
    brightness(tab, role(:img, name), 3.0, 3.0)
  })

  // The eagle's background is dark, and its lines alone lie on the middle tone, whose red is 149.
  expect corner[0] < 120 and (corner[1] - 149).abs() < 10 and corner[2] > 165 and corner[3] > 165
}

test "the method follows the pair that's chosen" {
  tab = open_page()
  tab.click("Owlbear")
  layers = creatures.layers(:owl, 720)
  for (name, picture) in [
    ("The owl", creatures.portrait(:owl, 300)),
    ("The owl’s lines", on_middle_tone(layers.fine.shrunk(300))),
    ("The panda’s blur", on_middle_tone(layers.coarse.shrunk(300))),
    ("The panda", creatures.portrait(:panda, 300)),
  ] {
    expect_to_show(tab, role(:img, name), picture, 240)
  }
}

test "walking away shrinks the blend to a tenth, and the slider can cut the walk short" {
  tab = open_page()
  tab.set_frame_rate(4)
  tab.click("Walk away")
  wait(4s)
  expect tab.is_visible("10.0× as far") and tab.bounding_box(css(".wall canvas")).width == 48.0
  tab.click("Walk back")
  wait(1s)
  tab.type("Distance", "50")
  wait(4s)
  expect tab.is_visible("3.2× as far")
  expect tab.bounding_box(css(".wall canvas")).width.is_near(152.0, 1.0)
}

test "the arrow keys go through the tabs, past a result or a paused run" {
  tab = open_after_run([6, 6, 6, 0, 0, 0])
  tab.press_in("Look", "right")
  tab.press("right")
  expect tab.is_visible("Hide one picture in another")
  tab.press("left")
  tab.click("Go again")
  tab.click("Look")
  tab.press("right")
  expect tab.is_visible("Carry on")
  tab.press("right")
  expect tab.is_visible("Hide one picture in another")
}

test "every screen fits a small phone, and each room opens at its top" {
  tab = open_after_run([6, 6, 6, 6, 6, 0])
  tab.resize(320, 640)
  for step in [
    "Find where you flip",
    "Go again",
    "Give up",
    "Make one of your own",
    "Try an example",
  ] {
    expect not tab.overflows_horizontally(css("html"))
    tab.click(step)
    wait(300ms)
    if step == "Make one of your own" { expect tab.bounding_box(css("h1")).y > 0.0 }
  }

  expect not tab.overflows_horizontally(css("html"))
}

// A test can't kill the browser, but :unsent is the one area that outlasts that.
test "all that she makes is kept where a crash can't take it" {
  set_time_limit(120s)
  tab = start_glimpses()
  for _ in 0..36 {
    wait(1200ms)
    tab.press("left")
  }

  tab.click("Make one of your own")
  draw_on(tab, near, [(50.0, 50.0)])
  expect tab.stored_keys(:unsent).sorted() == [run_key, sketches_key]
  expect tab.stored_keys(:local).is_empty() and tab.stored_keys(:session).is_empty()
}

test "what an older version of the page saved is still there, until she changes it" {
  tab = open_after_run([6, 6, 0, 0, 0, 0])
  tab.store(:local, run_key, tab.stored(:unsent, run_key))
  tab.store(:unsent, run_key, none)
  dot = `{"tool": "brush", "spots": [{"x": -60, "y": -60}]}`
  tab.store(:local, sketches_key, `{"near": {"strokes": [` + dot + `]}}`)
  tab.reload()
  tab.click("Find your flip")
  expect tab.is_visible("You flip at about 73 pixels.")
  save_run(tab, [6, 6, 6, 0, 0, 0])
  expect tab.is_visible("You flip at about 112 pixels.")

  tab.click("Make one of your own")
  tab.click("Swap")
  expect brightness(tab, near, 20.0, 20.0) > 200 and brightness(tab, far, 20.0, 20.0) < 50
  tab.click("Clear the far picture")
  reopen_studio(tab)
  expect brightness(tab, near, 20.0, 20.0) > 200 and brightness(tab, far, 20.0, 20.0) > 200
}

test "random clicks and keys break nothing" {
  set_time_limit(180s)
  tab = open_after_run([6, 6, 6, 0, 0, 0])
  tab.set_frame_rate(4)
  tab.run_random_steps(60)
}
