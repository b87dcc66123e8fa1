// A run of glimpses: what's shown, in what order, and what the player saw.
import json { Json }
import random
import ./animals { Animal }

// The widths at which blends are shown, in CSS pixels. Each is about half as large again as the
// one before, and the largest still fits a small phone.
pub const sizes = [40, 60, 90, 140, 210, 320]

// One glimpse, of the blend that has `fine` in its lines and that animal's partner in its blur.
pub data Trial { fine: Animal, size: Int }
pub Trial is Json

pub fn Trial.coarse(self) -> Animal {
  claim result != @fine and result.pair() == @fine.pair()

  @fine.partner()
}

// Which of a blend's two layers the player named.
pub type Reading = fine | coarse
pub Reading is Json

pub data Answer { size: Int, reading: Reading }

pub type Run { pub readonly trials: List<Trial>, pub readonly readings: List<Reading> }
  claim @readings.size <= @trials.size
  claim every trial in @trials { sizes.has(trial.size) }
  // At every size, each animal is the fine layer once and the coarse layer once.
  claim every animal in Animal.all {
    every size in sizes {
      @trials.count(trial => trial.fine == animal and trial.size == size) == 1
        and @trials.count(trial => trial.coarse() == animal and trial.size == size) == 1
    }
  }
  // So each animal serves as the fine layer and the coarse layer equally often.
  claim every animal in Animal.all {
    @trials.count(trial => trial.fine == animal) == @trials.count(trial => trial.coarse() == animal)
  }

pub Run is Json

const every_trial: List<Trial> =
  Animal.all.flat_map(fine => sizes.map(size => Trial { fine, size }))

pub const length = every_trial.size

pub fn Run.new(seed: Int) -> Run {
  claim result.readings.is_empty()

  in_order = Run { trials: every_trial, readings: [] }
  in_order.shuffled(seed)
}

// Shuffling changes no count, so a run that was balanced stays so.
fn Run.shuffled(self, seed: Int) -> Run {
  claim result.readings.is_empty()

  var trials = copy @trials
  var rng = random.new(seed)
  rng.shuffle(edit trials)
  Run { trials, readings: [] }
}

// The trial that's waiting for its answer, or none once the run is over.
pub fn Run.current(self) -> Trial? {
  claim if @readings.size < @trials.size {
    result == @trials[@readings.size]
  } else {
    result is none
  }

  @trials.get(@readings.size)
}

pub fn Run.is_over(self) -> Bool { @readings.size == @trials.size }

// Records that the player named `seen`. An animal that isn't in the picture is ignored.
pub fn Run.name(edit self, seen: Animal) {
  claim @trials == old @trials
  claim match old @current() {
    some(trial) if seen == trial.fine => @readings == old @readings + [Reading.fine]
    some(trial) if seen == trial.coarse() => @readings == old @readings + [Reading.coarse]
    else => @readings == old @readings
  }

  trial = @current() else return
  if seen == trial.fine {
    @readings.push(:fine)
  } else if seen == trial.coarse() {
    @readings.push(:coarse)
  }
}

// Each reading so far, with the size at which it was given.
pub fn Run.answers(self) -> List<Answer> {
  claim result.size == @readings.size
  claim every i, answer in result {
    answer.size == @trials[i].size and answer.reading == @readings[i]
  }

  List.filled_by(@readings.size, i => Answer { size: @trials[i].size, reading: @readings[i] })
}
