import ../crossings { Crossing }
import ../playing { after, holding, is_about, overboard, run_out, run_to, throw_to }
import ../remarks
import ../solutions { at }

test "with nothing left to throw, he's stranded" {
  var trial = holding([:flask])
  trial.throw(0, overboard)
  run_to(edit trial, 3.0)
  expect trial.outcome is none
  run_to(edit trial, 6.0)
  expect trial.outcome == Outcome.stranded
}

test "his three seconds start again if he rolls off the peg and comes back" {
  var trial = after(:kettles, [at(0.0, 1, 200, 460), at(6.0, 2, 420, 460), at(10.0, 0, 1080, 460)])
  var last_away = 0
  while trial.outcome is none {
    trial.step()
    if trial.unicycle.along > 0.25 { last_away = trial.tick }
  }

  expect trial.outcome == Outcome.stranded and last_away > 12 * 180
  expect trial.tick - last_away == 3 * 180
}

test "he's stranded even if the wind keeps rocking him off the peg" {
  var trial = after(:one_magnet, [at(1.655, 0, 583, 32)])
  run_to(edit trial, trial.seconds() + 30.0)
  expect trial.outcome == Outcome.stranded
}

test "with nothing left to throw, a trial ends however finely the way is balanced" {
  set_time_limit(120s)
  weather = each(Crossing.all).setup().weather
  (hung, ballast) = each((Kind.magnet, Place.lost), (Kind.kettle, Place.basket(:far)))
  starts = List.filled_by(700, step => {
    pieces = [
      Piece { kind: hung, place: :rope(300 + step) },
      Piece { kind: :flask, place: ballast },
    ]
    Trial(Setup { pieces, weather })
  })

  var balanced = starts.filter(start => start.rope().slope(peg).abs() < 0.002)
  expect balanced.size > 10
  for edit trial in balanced {
    while trial.outcome is none and not trial.can_throw(0) {
      trial.step()
      expect trial.seconds() < 90.0
    }
  }
}

test "he isn't stranded while he's creeping away, however slowly" {
  var trial = Trial(Setup {
    pieces: [
      Piece { kind: :kettle, place: :rope(478) },
      Piece { kind: :flask, place: :basket(:far) },
    ],
    weather: Crossing.errata.setup().weather,
  })

  run_to(edit trial, 36.0)
  expect trial.unicycle.along < 0.26
  while trial.outcome is none and not trial.can_throw(0) { trial.step() }
  expect trial.can_throw(0)
}

test "he isn't stranded until three seconds after the ice has gone" {
  var trial =
    after(:diminishing_returns, [at(1.5, 0, 200, 540), at(3.0, 1, 1100, 430), at(4.5, 2, 200, 500)])
  run_to(edit trial, 8.0)
  expect trial.pieces.all(piece => piece.place is :basket(_)) and trial.unicycle.along == peg
  run_out(edit trial)
  expect is_about(trial, 34.5) and remarks.remark(1, trial) == "hill remained uphill."
}

test "he isn't stranded while a box is waiting to spring" {
  var trial = holding([:jack_in_the_box])
  throw_to(edit trial, 0, :near)
  run_to(edit trial, 5.0)
  expect trial.pieces[0].is_wound() and trial.unicycle.along == peg and trial.outcome is none
}
