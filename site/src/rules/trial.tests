// These test how the balloons float. Each part in trial/ has tests of its own.
import ./crossings { Crossing }
import ./playing { holding, run_to }
import ./solutions { replay, solution }

// The heights of the two envelopes. At the usual level, they start either side of 308.
fn heights(trial: Trial) -> (F64, F64) {
  (trial.rig.balloon(:near).envelope.y, trial.rig.balloon(:far).envelope.y)
}

fn floats_at(trial: Trial, near: F64, far: F64) -> Bool {
  (heights(trial).0 - near).abs() < 0.01 and (heights(trial).1 - far).abs() < 0.01
}

test "a running trial settles by a kettle's weight, wherever on the rope it hangs" {
  spot = each(0, 1, 100, 237, 250, 263, 500, 750, 999, 1000)
  var trial = holding([:anvil])
  trial.pieces.push(Piece { kind: :kettle, place: :rope(spot) })
  run_to(edit trial, 30.0)

  // A kilogram sinks both balloons by 2, and each kilogram of difference tips them by 0.75.
  far_kilograms = 25.0 + 20.0 * F64(spot) / 1000.0
  tip = 0.75 * (120.0 - 2.0 * far_kilograms)
  expect trial.outcome is none and floats_at(trial, 348.0 + tip, 348.0 - tip)
}

test "a kettle that's hung behind the peg on the third crossing drags the near balloon down" {
  var trial = Trial(Crossing.kettles.setup())
  (near, far) = heights(trial)
  trial.throw(1, Vector(340.0, 530.0))
  run_to(edit trial, 30.0)
  :rope(spot) = trial.pieces[1].place else panic("the kettle missed the rope")
  tip = 0.75 * 2.0 * 20.0 * F64(250 - spot) / 1000.0
  expect spot < 150 and floats_at(trial, near + tip, far - tip)
}

test "every crossing starts at the heights at which its load would settle" {
  var trial = Trial(each(Crossing.all).setup())
  (near, far) = heights(trial)
  run_to(edit trial, 10.0)
  expect floats_at(trial, near, far)
}

test "once he has fallen, the balloons float by what's left aboard" {
  var trial = Trial(Setup {
    pieces: [
      Piece { kind: :flask, place: :basket(:near) },
      Piece { kind: :kettle, place: :rope(100) },
    ],
  })

  run_to(edit trial, 40.0)

  // They're 40 kg lighter, and the near one bears 28 kg to the far one's 2.
  expect trial.has_fallen() and floats_at(trial, 228.0 + 19.5, 228.0 - 19.5)
}

test "once he has arrived, the far balloon bears him" {
  var trial = replay(:first_principles, solution(:first_principles))
  run_to(edit trial, trial.seconds() + 30.0)

  // He and the anvil weigh 45 kg more than the microscope and the globe.
  expect floats_at(trial, 308.0 - 33.75, 308.0 + 33.75)
}

// He's set rolling back by hand, at this many centimeters a second, for the tests of the advice.
pub fn rolling_back(kinds: [Kind], along: F64, speed: Int) -> Trial {
  var trial = holding(kinds)
  trial.unicycle = Unicycle { along, speed: -F64(speed) / 2.0 }
  trial
}
