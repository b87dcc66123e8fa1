// The run that's being played, its timing, the last one that was finished, and the last one that
// found a size.
import json { Json }
import storage
import tab
import ./rules/animals { Animal }
import ./rules/basis
import ./rules/flip
import ./rules/run { Run }
import ./shelf { shelf }

const fixation_time = 700ms
const glimpse_time = 400ms

const run_key = "eagle-lion-run"
const flip_key = "eagle-lion-flip"

pub type Phase = paused | fixating | showing | asking

data Saved { run: Run? = none }
Saved is Json

pub var playing: Run? = none
pub var phase = Phase.paused

live run_slot = storage.slot(run_key, Saved {}, area: :unsent)
live saved = shelf(@run_slot, run_key, Saved {})

// Older versions of the page saved it here.
live saved_before = storage.slot(run_key, Saved {})

// The last run that found a size has a slot of its own, so that damage to one run spares the other.
live flip_slot = storage.slot(flip_key, Saved {}, area: :unsent)

// A flip that another tab keeps is newer than any run that's unsaved here.
live kept = shelf(@flip_slot, flip_key, Saved {}, on.outside_change: @saved.drop_unsaved())

// Any run that's kept is at least as new as the one that was saved before.
live old_result = if @kept.found?.run is none { @saved_before.value.run } else { none }

pub live finished = @saved.value.run else @old_result
pub live verdict = if @finished is some(run) { flip.verdict_of(run) } else { none }

// A result that an older version of the page saved counts too, though it hasn't been kept yet.
live run_with_flip = basis.run_to_go_by(@finished, @kept.value.run)
pub live flip_size = basis.size_found_by(@run_with_flip)

pub live is_result_unsaved = @saved.is_unsaved

// Her flip may be saved as her result, or as the kept run, and either will do.
live saved_run_with_flip = basis.run_to_go_by(@saved.found?.run else @old_result, @kept.found?.run)
pub live is_flip_unsaved = @flip_size != basis.size_found_by(@saved_run_with_flip)

pub fn start() {
  @playing = Run(Random.below(1_000_000_000))
  glimpse()
}

// Shows the trial that's waiting for its answer.
pub action glimpse() {
  restart if running

  @phase = :fixating
  await sleep(fixation_time)
  @phase = :showing
  await sleep(glimpse_time)
  @phase = :asking
}

// An answer counts only after its glimpse, so a double click can't answer the next one unseen.
pub fn answer(seen: Animal) {
  if @phase != :asking { return }
  var run = copy @playing else return
  run.name(seen)
  if run.is_over() {
    save(run)
    leave()
  } else {
    @playing = run
    glimpse()
  }
}

fn save(run: Run) {
  // This tab may have missed a run that was finished in another.
  @saved.read_again()
  @kept.read_again()
  if basis.run_to_go_by(copy run, @run_with_flip) is some(it) {
    @kept.set(Saved { run: it })

    // Saving this run could overwrite the only saved copy of her flip.
    if @kept.is_unsaved and it != run {
      @saved.hold(Saved { run })
      return
    }
  }

  @saved.set(Saved { run })
}

pub fn pause() {
  glimpse.stop()
  @phase = :paused
}

// A run that's left part way is thrown away, since only a whole one is balanced.
pub fn leave() {
  pause()
  @playing = none
}

task pause_when_hidden {
  run while not tab.visible

  pause()
}
