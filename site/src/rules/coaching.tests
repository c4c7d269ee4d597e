import ./crossings { Crossing }

test "someone who just clicks where each tip points, even slowly, arrives gently" {
  reaction_ticks = each(90, 180, 270)
  var trial = Trial(Crossing.first_principles.setup()), waited = 0, next = 0
  while trial.outcome is none {
    trial.step()
    shown = tip(trial) else continue
    waited += 1
    if waited % reaction_ticks == 0 {
      trial.throw(next, trial.rig.balloon(shown.side).rim)
      next += 1
    }
  }

  expect trial.outcome is some(:arrived(_))
}
