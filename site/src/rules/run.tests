test "a run shows all six blends at all six sizes" (seed: Int) {
  run = Run(seed)
  expect run.trials.size == 36 and Set.of(run.trials).size == 36
  expect run.trials.count(trial => trial.fine == :eagle and trial.coarse() == :lion) == 6
  expect run.trials.count(trial => trial.fine == :lion and trial.coarse() == :eagle) == 6
}

test "runs come in different orders" { expect Run(1).trials != Run(2).trials }

test "naming an animal records the layer that it was in" {
  var run = Run(7)
  run.name(run.trials[0].coarse())
  run.name(run.trials[1].fine)
  expect run.answers() == [
    Answer { size: run.trials[0].size, reading: :coarse },
    Answer { size: run.trials[1].size, reading: :fine },
  ]
}

test "an animal from another pair isn't an answer" {
  var run = Run(7)
  run.name(if run.trials[0].fine.pair() == :griffin { :owl } else { :lion })
  expect run.readings.is_empty()
}

test "a run that's over takes no more answers" {
  var run = Run(7)
  while run.current() is some(trial) { run.name(trial.fine) }
  expect run.is_over()
  for animal in Animal.all { run.name(animal) }
  expect run.readings.size == 36
}

test "a saved run reads back, unless it has lost its balance" {
  saved = json.encode(Run(7))
  expect json.try_decode<Run>(saved) == Run(7)
  expect json.try_decode<Run>(saved.replace("eagle", "lion")) is none
}
