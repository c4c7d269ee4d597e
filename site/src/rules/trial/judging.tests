import ../playing { holding, overboard, run_to }
import ../solutions { at, replay }

test "enough misses lift a balloon into the binding" {
  var trial = holding([:anvil, :microscope, :globe])
  trial.throw(2, overboard)
  run_to(edit trial, 15.0)
  expect trial.outcome is none
  trial.throw(0, overboard)
  run_to(edit trial, 30.0)
  expect trial.outcome == Outcome.burst and trial.rig.burst == Side.far
}

test "on the ninth crossing, two misses after the safe has gone across burst the near balloon" {
  var trial = replay(:publish, [at(1.5, 0, 1038, 380), at(3.5, 1, 560, 700), at(3.5, 3, 560, 700)])
  expect trial.outcome == Outcome.burst and trial.rig.burst == Side.near

  // Its top has only just passed the tips, and from there it's the one that sinks.
  expect 73.5 < heights(trial).0 - 64.0 < 74.0 < heights(trial).1 - 64.0
  run_to(edit trial, trial.seconds() + 3.0)
  expect heights(trial).0 > heights(trial).1 + 100.0
}

test "once he has fallen, a rising balloon stops at the binding, and stays whole" {
  var trial = holding([:anvil, :safe])
  trial.throw(0, trial.hands() + Vector(0.0, -150.0))
  run_to(edit trial, 20.0)
  expect trial.outcome == Outcome.bonked(:anvil) and trial.rig.burst is none
  expect floats_at(trial, 74.0 + 64.0, 74.0 + 64.0)
}

test "a thing that's thrown straight up returns" {
  var trial = holding([:kettle, :globe])
  trial.throw(0, trial.hands() + Vector(0.0, -150.0))
  run_to(edit trial, 3.0)
  expect trial.outcome == Outcome.bonked(:kettle)
}
