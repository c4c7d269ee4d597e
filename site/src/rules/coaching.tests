import ./crossings { Crossing }
import ./playing { run_out, run_to }
import ./vector { Vector }

test "someone who just clicks where each tip points, even slowly, arrives gently" {
  reaction_ticks = each(90, 180, 270)
  var trial = Trial(Crossing.first_principles.setup()), waited = 0, next = 0
  while trial.outcome is none {
    trial.step()
    shown = tip(trial) else continue
    waited += 1
    if waited % reaction_ticks == 0 {
      trial.throw(next, trial.rig.balloon(shown.side).rim)
      next += 1
    }
  }

  expect trial.outcome is some(:arrived(_))
}

test "the README's three steps arrive whenever they're begun, even a little late or wide" {
  set_time_limit(120s)
  (reaction, gap) = (each(0.2, 1.0, 2.0), each(0.5, 1.0, 1.5))
  for start in 0..12 {
    for slip in [Vector {}, Vector(-15.0, -8.0), Vector(15.0, 8.0)] {
      var trial = Trial(Crossing.first_principles.setup())
      run_to(edit trial, F64(start))
      trial.throw(0, trial.rig.balloon(:far).rim + slip)
      while trial.outcome is none and tip(trial) != Tip.sink_near { trial.step() }
      expect 4.0 < trial.seconds() - F64(start) < 7.0
      for (index, pause) in [(1, reaction), (2, gap)] {
        run_to(edit trial, trial.seconds() + pause)
        trial.throw(index, trial.rig.balloon(:near).rim + slip)
      }

      run_out(edit trial)
      expect trial.outcome is some(:arrived(_))
    }
  }
}
