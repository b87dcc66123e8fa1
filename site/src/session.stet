// The run that's being played, its timing, and the last one that was finished.
import json { Json }
import storage
import tab
import ./rules/animals { Animal }
import ./rules/flip
import ./rules/run { Run }

const fixation_time = 700ms
const glimpse_time = 400ms

pub type Phase = paused | fixating | showing | asking

data Saved { run: Run? = none }
Saved is Json

pub var playing: Run? = none
pub var phase = Phase.paused

// Only :unsent outlasts a crash.
live saved = storage.slot("eagle-lion-run", Saved {}, area: :unsent)

// Older versions of the page saved it here.
live saved_before = storage.slot("eagle-lion-run", Saved {})

pub live finished = @saved.value.run else @saved_before.value.run
pub live verdict = if @finished is some(run) { flip.verdict_of(run) } else { none }

pub fn start() {
  @playing = Run(Random.below(1_000_000_000))
  glimpse()
}

// Shows the trial that's waiting for its answer.
pub action glimpse() {
  restart if running

  @phase = :fixating
  await sleep(fixation_time)
  @phase = :showing
  await sleep(glimpse_time)
  @phase = :asking
}

// An answer counts only after its glimpse, so a double click can't answer the next one unseen.
pub fn answer(seen: Animal) {
  if @phase != :asking { return }
  var run = copy @playing else return
  run.name(seen)
  if run.is_over() {
    @saved.set(Saved { run })
    leave()
  } else {
    @playing = run
    glimpse()
  }
}

pub fn pause() {
  glimpse.stop()
  @phase = :paused
}

// A run that's left part way is thrown away, since only a whole one is balanced.
pub fn leave() {
  pause()
  @playing = none
}

task pause_when_hidden {
  run while not tab.visible

  pause()
}
