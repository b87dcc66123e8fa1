// Plays a run of glimpses, by what's on the screen.
import test_tabs { BrowserTab, css, wait }
import ../rules/animals { Animal, Pair }
import ./looking { animal_in_blur }
import ./opening { open_page }

pub const left_answer = css(".answers button:first-child")

pub fn start_glimpses() -> BrowserTab {
  tab = open_page()
  tab.click("Find where you flip")
  tab.click("Start the glimpses")
  tab
}

pub data Seen { coarse: Animal, size: Int }

// Says what's really on the screen during a glimpse.
pub fn look_at_glimpse(tab: BrowserTab) -> Seen {
  canvas = css(".stage canvas")
  label = tab.name_of(left_answer)
  pair = Pair.all.first_where(it => it.first.title == label) else panic("no such pair")
  size = tab.bounding_box(canvas).width.to_int() else panic("no width")
  Seen { coarse: animal_in_blur(tab, canvas, pair), size }
}

// Watches a glimpse from its cross to its question.
pub fn watch_glimpse(tab: BrowserTab) -> Seen {
  wait(900ms)
  seen = look_at_glimpse(tab)
  wait(300ms)
  seen
}

// Plays a whole run as someone who sees the blur in any picture that's narrower than `limit`.
pub fn play(tab: BrowserTab, limit: Int, by_keys: Bool = false) -> List<Seen> {
  var glimpses = List<Seen>()
  for _ in 0..36 {
    seen = watch_glimpse(tab)
    answer = if seen.size < limit { seen.coarse.title } else { seen.coarse.partner().title }
    if by_keys {
      tab.press(if tab.name_of(left_answer) == answer { "left" } else { "right" })
    } else {
      tab.click(answer)
    }

    glimpses.push(seen)
  }

  glimpses
}

// Plays a run from its result or its briefing, and stops at its result.
pub fn play_run(tab: BrowserTab, limit: Int) {
  tab.click("Find your flip")
  wait(200ms)
  tab.click(if tab.is_visible("Go again") { "Go again" } else { "Start the glimpses" })
  _ = play(tab, limit)
}
