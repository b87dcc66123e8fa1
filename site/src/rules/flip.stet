// Finds the size at which a player's reading flips from the coarse layer to the fine one.
import ./run { Answer, Reading, Run, sizes }

pub const smallest = sizes[0]
pub const largest = sizes[sizes.size - 1]

// A width in pixels that lies within the tested range.
pub type FlipSize = Int where smallest <= it <= largest

pub type Verdict =
  | flips_at(FlipSize)
  // Every answer named the same layer.
  | only(Reading)
  // Both layers were named, but size doesn't sort them.
  | unclear

pub fn Verdict.size(self) -> FlipSize? {
  if self is :flips_at(size) { size } else { none }
}

// Only a whole run is judged, because part of one may lean toward some animals or sizes.
pub fn verdict_of(run: Run) -> Verdict? {
  claim (result is none) == (run.readings.size < run.trials.size)

  // A flipping size is reported only if the player has given both answers within the tested range.
  // The second claim has the range, and says on which side of that size she gave each.
  claim if result is some(:flips_at(_)) { run.readings.has(:fine) and run.readings.has(:coarse) }
  claim if result is some(:flips_at(size)) { is_borne_out(size, run.answers()) }

  // She's told that she saw one layer every time exactly when she did.
  claim every layer: Reading {
    (result == some(:only(layer))) == (run.is_over() and run.readings.all(it => it == layer))
  }

  if run.is_over() { judge(run.answers()) } else { none }
}

// What the page tells her with a size: she saw both layers within the tested range, mostly the blur
// below that size, and mostly the lines above it. Seven in ten of those answers agree.
spec fn is_borne_out(size: Int, answers: [Answer]) -> Bool {
  smaller = answers.count(it => it.size < size)
  larger = answers.count(it => it.size > size)
  blurs = answers.count(it => it.size < size and it.reading == :coarse)
  lines = answers.count(it => it.size > size and it.reading == :fine)
  answers.any(it => 40 <= it.size < size and it.reading == :coarse)
    and answers.any(it => size < it.size <= 320 and it.reading == :fine)
    and blurs > smaller - blurs
    and lines > larger - lines
    and 10 * (blurs + lines) >= 7 * (smaller + larger)
}

// Pure guessing passes this bar in about one run of a hundred.
const least_agreement_percent = 70

fn judge(answers: [Answer]) -> Verdict {
  claim if result is :flips_at(size) { is_borne_out(size, answers) }
  claim every layer: Reading {
    (result == :only(layer)) == (answers.size > 0 and answers.all(it => it.reading == layer))
  }

  proved require every answer in answers { sizes.has(answer.size) }

  coarse_count = answers.count(it => it.reading == :coarse)
  if answers.is_empty() { return :unclear }
  if coarse_count == 0 { return :only(:fine) }
  if coarse_count == answers.size { return :only(:coarse) }

  size = crossing(F64(coarse_count) / F64(answers.size))
  if sorts_answers(size, answers) { :flips_at(size) } else { :unclear }
}

// This is the Spearman-Kärber estimate. Every size is shown equally often, so a player who gives
// the coarse answer a third of the time flips a third of the way up the sizes. The sizes rise by
// ratios, so a point between two of them is found by ratio too.
fn crossing(coarse_share: F64) -> FlipSize {
  position = coarse_share * F64(sizes.size) - 0.5
  step = position.floor().to_int_clamped(0, sizes.size - 2)
  below = F64(sizes[step])
  above = F64(sizes[step + 1])
  size = below * (above / below).pow(position - F64(step))
  size.round().to_int_clamped(smallest, largest)
}

// Whether the answers below `size` are mostly coarse, and those above it mostly fine.
fn sorts_answers(size: Int, answers: [Answer]) -> Bool {
  below = answers.count(it => it.size < size)
  above = answers.count(it => it.size > size)
  coarse_below = answers.count(it => it.size < size and it.reading == :coarse)
  fine_above = answers.count(it => it.size > size and it.reading == :fine)

  2 * coarse_below > below
    and 2 * fine_above > above
    and 100 * (coarse_below + fine_above) >= least_agreement_percent * (below + above)
}

pub fn count_at(answers: [Answer], size: Int, reading: Reading) -> Int {
  answers.count(it => it.size == size and it.reading == reading)
}
