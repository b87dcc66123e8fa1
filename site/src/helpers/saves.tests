// Reads what the page has and hasn't saved, and plants saves for it to find.
import json
import test_tabs { BrowserTab, css, open_tab, wait }
import ../rules/run { Run, sizes }
import ../studio/sketch { Sketches }

// These aren't taken from the page, so that renaming one there fails a test.
pub const sketches_key = "eagle-lion-sketches"
pub const run_key = "eagle-lion-run"
pub const flip_key = "eagle-lion-flip"
pub const width_key = "eagle-lion-width"
pub const distance_key = "eagle-lion-distance"

pub const unsaved_words = css("p", text: "The pads aren’t saved.")

pub fn says_unsaved(tab: BrowserTab) -> Bool { tab.is_visible(unsaved_words) }

pub fn saved_sketches(tab: BrowserTab) -> Sketches {
  json.decode<Sketches>(tab.stored(:unsent, sketches_key) else "\{}")
}

// The saved text of a run in which this many of the six answers at each size were coarse.
pub fn saved_run(coarse_counts: [Int]) -> Text {
  var run = Run(1)
  while run.current() is some(trial) {
    step = sizes.find(trial.size) else panic("no such size")
    run.name(if Int(trial.fine) < coarse_counts[step] { trial.coarse() } else { trial.fine })
  }

  json.fill(`{"run": ?}`, run)
}

pub fn save_run(tab: BrowserTab, coarse_counts: [Int]) {
  tab.store(:unsent, run_key, saved_run(coarse_counts))
}

pub fn open_after_run(coarse_counts: [Int]) -> BrowserTab {
  tab = open_tab("/")
  save_run(tab, coarse_counts)
  tab.reload()
  wait(200ms)
  tab
}
