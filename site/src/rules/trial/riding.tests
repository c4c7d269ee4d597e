import ../playing { holding, run_to, throw_to }

test "left alone, he stays against the peg" {
  var trial = holding([:anvil, :globe])
  run_to(edit trial, 30.0)
  expect trial.unicycle == Unicycle { along: 0.25, speed: 0.0 } and trial.outcome is none
}

test "an anvil in the far basket sets him off, and with nothing lobbed back he crashes" {
  var trial = holding([:anvil, :microscope, :globe])
  throw_to(edit trial, 0, :far)
  run_to(edit trial, 4.0)
  expect trial.pieces[0].place == :basket(:far) and trial.unicycle.speed > 0.0
  run_to(edit trial, 24.0)
  expect trial.outcome is some(:crashed(_))
}
