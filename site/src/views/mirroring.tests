import crc
import test_tabs { BrowserTab, role, wait }
import ../looking { downloaded_pixels, expect_pins, open_page, red_at }

with test_tabs

const near = role(:img, "The near picture")

// A gray photo with a disc and a stroke on it, and the wolf, as the page saved them before Mirror.
const saved_before_mirror: Str = embed "saved_before_mirror.json"

fn open_old_work() -> BrowserTab {
  tab = open_page()
  tab.store(:unsent, "eagle-lion-sketches", saved_before_mirror)
  tab.reload()
  tab.click("Draw your own")
  wait(500ms)
  tab
}

test "what was saved before Mirror opens the same way round, and gives the same download" {
  set_time_limit(60s)
  tab = open_old_work()
  expect red_at(tab, near, 25.0, 40.0) < 25 and red_at(tab, near, 75.0, 40.0) == 135
  expect red_at(tab, near, 30.0, 70.0) < 25 and red_at(tab, near, 70.0, 70.0) == 135
  expect_pins(tab, :near, (37.5, 42.0), (60.0, 44.0))

  // The page of that time gave this checksum.
  expect crc.crc32(0, downloaded_pixels(tab)) == 2_358_031_017
}
