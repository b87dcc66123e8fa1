// The run that's being played, and the timing of its glimpses.
import tab
import ./logbook
import ./rules/animals { Animal }
import ./rules/run { Run }

const fixation_time = 700ms
const glimpse_time = 400ms

pub type Phase = paused | fixating | showing | asking

pub var playing: Run? = none
pub var phase = Phase.paused

pub fn start() {
  @playing = Run(Random.below(1_000_000_000))
  glimpse()
}

// Shows the trial that's waiting for its answer.
pub action glimpse() {
  restart if running

  @phase = :fixating
  await sleep(fixation_time)
  @phase = :showing
  await sleep(glimpse_time)
  @phase = :asking
}

// An answer counts only after its glimpse, so a double click can't answer the next one unseen.
pub fn answer(seen: Animal) {
  if @phase != :asking { return }
  var run = copy @playing else return
  run.name(seen)
  if run.is_over() {
    logbook.record(run)
    leave()
  } else {
    @playing = run
    glimpse()
  }
}

pub fn pause() {
  glimpse.stop()
  @phase = :paused
}

// A run that's left part way is thrown away, since only a whole one is balanced.
pub fn leave() {
  pause()
  @playing = none
}

task pause_when_hidden {
  run while not tab.visible

  pause()
}
