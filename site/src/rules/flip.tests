import random

// A whole run's answers, given how many of the six at each size were coarse.
fn answers_with(coarse_counts: [Int]) -> List<Answer> {
  var answers = List<Answer>()
  for step, size in sizes {
    for i in 0..6 {
      answers.push(Answer { size, reading: if i < coarse_counts[step] { :coarse } else { :fine } })
    }
  }

  answers
}

test "a clean switch is put halfway, by ratio, between the sizes on either side" {
  expect judge(answers_with([6, 0, 0, 0, 0, 0])) == :flips_at(49)
  expect judge(answers_with([6, 6, 0, 0, 0, 0])) == :flips_at(73)
  expect judge(answers_with([6, 6, 6, 0, 0, 0])) == :flips_at(112)
  expect judge(answers_with([6, 6, 6, 6, 0, 0])) == :flips_at(171)
  expect judge(answers_with([6, 6, 6, 6, 6, 0])) == :flips_at(259)
}

test "a gradual switch is put where the answers are split evenly" {
  expect judge(answers_with([6, 5, 3, 1, 0, 0])) == :flips_at(90)
}

test "one slip of the finger moves the size only a little" {
  expect judge(answers_with([6, 6, 6, 0, 0, 1])) == :flips_at(121)
}

test "one kind of answer gives no size" {
  expect judge(answers_with([0, 0, 0, 0, 0, 0])) == :only(:fine)
  expect judge(answers_with([6, 6, 6, 6, 6, 6])) == :only(:coarse)
  expect judge([]) == :unclear
}

test "a few stray answers aren't a flip" {
  expect judge(answers_with([1, 0, 0, 0, 0, 0])) == :unclear
  expect judge(answers_with([0, 1, 1, 1, 1, 1])) == :unclear
  expect judge(answers_with([6, 6, 6, 6, 6, 5])) == :unclear
}

test "answers that run backward, or that ignore size, aren't a flip" {
  expect judge(answers_with([0, 0, 0, 6, 6, 6])) == :unclear
  expect judge(answers_with([3, 3, 3, 3, 3, 3])) == :unclear
  expect judge(answers_with([4, 4, 4, 2, 2, 2])) == :unclear
}

test "always pressing the same button gives no size" (seed: Int) {
  var run = Run(seed)
  while run.current() is some(trial) { run.name(trial.fine.pair().first) }
  expect verdict_of(run) == :unclear
}

test "a run with one glimpse to go has no verdict" {
  var run = Run(3)
  for i in 0..35 { run.name(run.trials[i].fine) }
  expect verdict_of(run) is none
  run.name(run.trials[35].fine)
  expect verdict_of(run) == :only(:fine)
}

test "guessing seldom gives a size" {
  var rng = random.new(1)
  var flips = 0
  for seed in 0..1000 {
    var run = Run(seed)
    while run.current() is some(trial) {
      run.name(if rng.chance(0.5) { trial.fine } else { trial.coarse() })
    }

    if judge(run.answers()) is :flips_at(_) { flips += 1 }
  }

  expect flips <= 20
}
