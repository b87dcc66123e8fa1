import random

// A whole run's answers, given how many of the six at each size were coarse.
fn answers_with(coarse_counts: [Int]) -> List<Answer> {
  var answers = List<Answer>()
  for step, size in sizes {
    for i in 0..6 {
      answers.push(Answer { size, reading: if i < coarse_counts[step] { :coarse } else { :fine } })
    }
  }

  answers
}

test "a clean switch is put halfway, by ratio, between the sizes on either side" {
  expect judge(answers_with([6, 0, 0, 0, 0, 0])) == :flips_at(49)
  expect judge(answers_with([6, 6, 0, 0, 0, 0])) == :flips_at(73)
  expect judge(answers_with([6, 6, 6, 0, 0, 0])) == :flips_at(112)
  expect judge(answers_with([6, 6, 6, 6, 0, 0])) == :flips_at(171)
  expect judge(answers_with([6, 6, 6, 6, 6, 0])) == :flips_at(259)
}

test "a gradual switch is put where the answers are split evenly" {
  expect judge(answers_with([6, 5, 3, 1, 0, 0])) == :flips_at(90)
}

test "one slip of the finger moves the size only a little" {
  expect judge(answers_with([6, 6, 6, 0, 0, 1])) == :flips_at(121)
}

test "one kind of answer gives no size" {
  expect judge(answers_with([0, 0, 0, 0, 0, 0])) == :only(:fine)
  expect judge(answers_with([6, 6, 6, 6, 6, 6])) == :only(:coarse)
  expect judge([]) == :unclear
}

test "a few stray answers aren't a flip" {
  expect judge(answers_with([1, 0, 0, 0, 0, 0])) == :unclear
  expect judge(answers_with([0, 1, 1, 1, 1, 1])) == :unclear
  expect judge(answers_with([6, 6, 6, 6, 6, 5])) == :unclear
}

test "answers that run backward, or that ignore size, aren't a flip" {
  expect judge(answers_with([0, 0, 0, 6, 6, 6])) == :unclear
  expect judge(answers_with([3, 3, 3, 3, 3, 3])) == :unclear
  expect judge(answers_with([4, 4, 4, 2, 2, 2])) == :unclear
}

test "always pressing the same button gives no size" (seed: Int) {
  var run = Run(seed)
  while run.current() is some(trial) { run.name(trial.fine.pair().first) }
  expect verdict_of(run) == :unclear
}

test "a run with one glimpse to go has no verdict" {
  var run = Run(3)
  for i in 0..35 { run.name(run.trials[i].fine) }
  expect verdict_of(run) is none
  run.name(run.trials[35].fine)
  expect verdict_of(run) == :only(:fine)
}

test "guessing seldom gives a size" {
  var rng = random.new(1)
  var flips = 0
  for seed in 0..1000 {
    var run = Run(seed)
    while run.current() is some(trial) {
      run.name(if rng.chance(0.5) { trial.fine } else { trial.coarse() })
    }

    if judge(run.answers()) is :flips_at(_) { flips += 1 }
  }

  expect flips <= 20
}

// The rule as README.md gives it, from how many of the six answers at each size were coarse.
fn plain_verdict(coarse_counts: [Int]) -> Verdict {
  tested = [40, 60, 90, 140, 210, 320]
  total = coarse_counts.sum()
  if total == 0 { return :only(:fine) }
  if total == 36 { return :only(:coarse) }

  // Three coarse answers put the flip at the smallest size, and six more move it up a whole size.
  var estimate = 40.0
  for sixth in 0..min(total - 3, 30) {
    estimate *= (F64(tested[sixth / 6 + 1]) / F64(tested[sixth / 6])).pow(1.0 / 6.0)
  }

  flip_size = estimate.round().to_int_clamped(40, 320)
  var lead_below = 0, lead_above = 0, agreeing = 0, counted = 0
  for step, size in tested {
    (coarse, fine) = (coarse_counts[step], 6 - coarse_counts[step])
    if size == flip_size { continue }
    if size < flip_size { lead_below += coarse - fine } else { lead_above += fine - coarse }
    agreeing += if size < flip_size { coarse } else { fine }
    counted += 6
  }

  is_sorted = lead_below > 0 and lead_above > 0 and 10 * agreeing >= 7 * counted
  if is_sorted { :flips_at(flip_size) } else { :unclear }
}

// Each of the six sizes can have from none to six coarse answers.
const tallies = 117_649

fn tally(number: Int) -> List<Int> { List.filled_by(6, step => number / 7.pow(step) % 7) }

test "every tally that a run can end in gets the plain rule's verdict" {
  set_time_limit(60s)
  for number in 0..tallies {
    counts = tally(number)
    expect (counts, judge(answers_with(counts))) == (counts, plain_verdict(counts))
  }
}

test "a run's verdict goes by its tally alone, whatever its order" (seed: Int, lapses: Set<u8>) {
  limit = each(50, 100, 300)
  var run = Run(seed), coarse_counts = List.filled(6, 0)
  while run.current() is some(trial) {
    is_coarse = (trial.size < limit) != lapses.has(u8(run.readings.size))
    if is_coarse { coarse_counts[sizes.count(it => it < trial.size)] += 1 }
    run.name(if is_coarse { trial.coarse() } else { trial.fine })
  }

  expect verdict_of(run) == plain_verdict(coarse_counts)
}

test "someone who goes by the animal, and never by the size, gets no size" {
  // Each of these is a set of animals that she names whenever they're in the lines.
  for noticed in 0..64 {
    var run = Run(noticed)
    while run.current() is some(trial) {
      run.name(if (noticed >> Int(trial.fine)) % 2 == 1 { trial.fine } else { trial.coarse() })
    }

    expect verdict_of(run) is some(:unclear | :only(_))
  }
}
