// What she has to see is really in the window, whatever the window's shape.
import test_tabs { BoundingBox, BrowserTab, css, role, wait }
import ../creatures/creatures
import ../helpers/blends { blend_with }
import ../helpers/columns { expect_tidy_columns }
import ../helpers/looking { expect_to_show }
import ../helpers/opening { open_studio }
import ../helpers/playing { left_answer }
import ../helpers/saves { open_after_run }

with test_tabs

data Shape { width: Int, height: Int }

// Phones both ways up, less their browsers' bars, then a tablet and two laptops.
const shapes = [
  (320, 460), (390, 664), (568, 320), (667, 331), (844, 340), (932, 400),
  (768, 950), (1366, 600), (1280, 800),
].map(((width, height)) => Shape { width, height })

// Layout may round by a part of a pixel.
fn Shape.holds(self, box: BoundingBox) -> Bool {
  box.x > -1.0
    and box.x + box.width < F64(@width + 1)
    and box.y > -1.0
    and box.y + box.height < F64(@height + 1)
}

fn open_results(shape: Shape) -> BrowserTab {
  tab = open_after_run([6, 6, 6, 6, 6, 2])
  tab.resize(shape.width, shape.height)
  tab.click("Find your flip")
  tab
}

test "every glimpse and its answers are wholly in the window, and then so is the result" {
  set_time_limit(300s)
  shape = each(shapes)
  tab = open_results(shape)
  tab.click("Go again")
  for number in 1..=36 {
    wait(900ms)
    expect shape.holds(tab.bounding_box(css(".stage canvas")))
    expect tab.bounding_boxes(css(".answers button")).all(it => shape.holds(it))
    wait(300ms)

    // Now and then she scrolls before she answers.
    if number % 6 == 0 {
      tab.scroll_by(css(".stage"), 0.0, if number % 12 == 0 { 999.0 } else { -999.0 })
    }

    tab.click(left_answer)
  }

  expect shape.holds(tab.bounding_box(css(".results h2")))
}

test "a poster and its advice are wholly in the window" {
  set_time_limit(120s)
  shape = each(shapes)
  tab = open_results(shape)
  tab.click("Make one of your own")
  tab.click("Try an example")
  wait(300ms)
  for room in ["Draw your own", "Look"] {
    tab.click(room)
    tab.click("Show a friend")
    wait(1s)
    (picture, advice) = (tab.bounding_box(css("dialog canvas")), tab.bounding_box(css(".advice")))
    expect shape.holds(picture) and shape.holds(advice) and not picture.overlaps(advice)

    // It's as large as the advice leaves room for.
    room_left = min(F64(shape.width), F64(shape.height) - advice.height)
    expect picture.width.is_near(room_left, 1.0) and picture.height.is_near(room_left, 1.0)
    tab.press("escape")
  }
}

test "the griffin at her flip has just that size, even at the largest that can be found" {
  set_time_limit(120s)
  tab = open_results(each(shapes))
  expect tab.is_visible("You flip at about 298 pixels.")
  expect tab.bounding_box(css(".edge canvas")).width == 298.0
  expect not tab.overflows_horizontally(css("html"))
}

test "when she zooms, every picture is printed again in the pixels that it now has" {
  set_time_limit(120s)
  tab = open_results(Shape { width: 1280, height: 800 })
  tab.click("Look")
  pictures = [
    (css(".wall canvas"), blend_with(:eagle), 480),
    (css(".copies canvas:last-child"), blend_with(:eagle), 42),
    (role(:img, "The lion"), creatures.portrait(:lion, 300), 240),
  ]

  for zoom in [2, 1, 3] {
    tab.resize(1280 / zoom, 800 / zoom, pixel_ratio: F64(zoom))
    wait(100ms)
    for (canvas, picture, width) in pictures {
      expect_to_show(tab, canvas, picture, min(zoom * width, picture.width))
    }
  }
}

test "each pad's controls stay inside its column" {
  set_time_limit(120s)
  tab = open_studio()
  tab.click("Try an example")
  wait(300ms)
  for width in [320, 538, 545, 830, 896, 1280] {
    tab.resize(width, 800)
    expect_tidy_columns(tab)
  }
}
