// Which of her runs her own blend is tuned by.
import ./flip { FlipSize }
import ./run { Run }

pub fn size_found_by(played: Run?) -> FlipSize? {
  claim match played {
    some(it) => result == flip.verdict_of(it)?.size()
    none => result is none
  }

  // A size is hers only if it comes from a whole run in which she gave both answers.
  claim if result is not none {
    played is some(it)
      and it.readings.size == it.trials.size
      and it.readings.has(:fine)
      and it.readings.has(:coarse)
  }

  flip.verdict_of(try played)?.size()
}

// The more recent of two runs that found a size, or none if neither did.
pub fn run_to_go_by(latest: Run?, earlier: Run?) -> Run? {
  claim result is none or identical(result, latest) or identical(result, earlier)

  // Once she has a flip, playing again never takes her back to a guess.
  claim size_found_by(result) == (size_found_by(latest) else size_found_by(earlier))

  if size_found_by(latest) is not none { return latest }
  if size_found_by(earlier) is not none { earlier } else { none }
}
