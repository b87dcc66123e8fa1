// What becomes of her pads when storage is full.
import test_tabs { BrowserTab, css, role, wait }
import ../looking { choose_file, draw_on, open_studio, red_at, reopen_studio }
import ./photos { gray_png, sideways_jpeg }

with test_tabs

const near = role(:img, "The near picture")
const far = role(:img, "The far picture")
const dropped = "Another tab saved the pads, so your unsaved changes here were dropped."

fn draw_line(tab: BrowserTab, pad: Str, down: F64) {
  draw_on(tab, pad, [(0.4, down / 100.0), (0.6, down / 100.0)])
}

fn has_line(tab: BrowserTab, pad: Str, down: F64) -> Bool { red_at(tab, pad, 50.0, down) < 50 }

test "a tab whose photo couldn't be saved takes up another's strokes, and says what it dropped" {
  set_time_limit(120s)
  (tab, other) = (open_studio(), open_studio())
  tab.set_storage_full(true)
  choose_file(tab, :near, "grain.jpg", sideways_jpeg(4000, 3000, (x, y) => 60 + (x * y) % 131))
  tab.set_storage_full(false)
  other.type("Flipping distance", "5")
  expect red_at(tab, near, 10.0, 50.0) < 220 and not tab.is_visible(dropped)

  for down in [20.0, 50.0, 80.0] { draw_line(other, far, down) }

  // She may not come back to the first tab for a while.
  wait(1m)
  expect [20.0, 50.0, 80.0].all(down => has_line(tab, far, down))
  expect red_at(tab, near, 10.0, 50.0) == 255 and tab.is_disabled("Undo")
  expect tab.count(css(".toast"), showing: dropped) == 1 and not other.is_visible(dropped)

  draw_line(tab, near, 30.0)
  for it in [tab, other] {
    for _ in 0..2 {
      expect has_line(it, near, 30.0) and [20.0, 50.0, 80.0].all(down => has_line(it, far, down))
      reopen_studio(it)
    }
  }
}

test "a stroke that couldn't be saved doesn't cost her the photo that another tab saves" {
  set_time_limit(120s)
  (tab, other) = (open_studio(), open_studio())
  tab.set_storage_full(true)
  draw_line(tab, near, 20.0)
  tab.set_storage_full(false)
  choose_file(other, :far, "gray.png", gray_png())
  draw_line(other, far, 80.0)
  draw_line(tab, near, 70.0)
  reopen_studio(tab)
  expect red_at(tab, far, 25.0, 65.0) < 25 and red_at(tab, far, 75.0, 65.0) == 135
  expect has_line(tab, far, 80.0) and has_line(tab, near, 70.0) and not has_line(tab, near, 20.0)
}
