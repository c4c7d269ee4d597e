import ./weather { cycle_ticks }

fn shifted(crossing: Crossing, ticks: Int, x: F64) -> List<Throw> {
  solution(crossing).map(throw => Throw {
    ..throw,
    tick: throw.tick + ticks,
    target: throw.target + Vector(x, 0.0),
  })
}

test "every crossing can be finished well under the gentle speed, with nothing lost" {
  crossing = each(Crossing.all)
  trial = replay(crossing, solution(crossing))
  expect trial.outcome is some(:arrived(0..=90))
  expect not trial.pieces.any(piece => piece.place is :lost | :flying(_))
}

test "a person who's a fifth of a second and ten units out still arrives gently" {
  crossing = each(Crossing.all)
  expect replay(crossing, shifted(crossing, each(-36, 36), each(-10.0, 10.0))).outcome
    is some(:arrived(_))
}

test "waiting spoils nothing, since the same weather comes round again" {
  crossing = each(Crossing.all)
  expect replay(crossing, shifted(crossing, each(1, 3) * cycle_ticks, 0.0)).outcome
    is some(:arrived(_))
}

test "every crossing starts uphill, and stays so until he throws something" {
  var trial = Trial(each(Crossing.all).setup())
  for _ in 0..2 * cycle_ticks {
    trial.step()
    expect trial.rope().slope(trial.unicycle.along) < 0.0 and trial.outcome is none
  }
}

test "every crossing ends in a crash if he gets rolling and lobs nothing backward" {
  crossing = each(Crossing.all)

  // A box that's thrown ahead would lob itself backward, so he starts it from the near basket.
  opening = if crossing is :spring_term {
    [at(1.5, 0, 210, 530)]
  } else {
    solution(crossing).filter(throw => throw.tick < 3 * 180)
  }

  expect replay(crossing, opening).outcome is some(:crashed(_))
}

test "a rehearsal doesn't count a throw that he can't make" {
  worked = solution(:first_principles)
  (already_thrown, no_such_piece, too_late) =
    (at(12.0, 0, 200, 400), at(12.0, 3, 200, 400), at(80.0, 2, 200, 400))
  expect rehearse(:first_principles, worked + [already_thrown, no_such_piece]).throws_made == 3
  expect rehearse(:first_principles, worked[..2] + [too_late]).throws_made == 2
}

// These figures were taken before there was a second volume.
test "the first nine worked examples end just when, and just as fast as, they always have" {
  endings = Crossing.all[..9].map(crossing => {
    trial = replay(crossing, solution(crossing))
    (trial.tick, trial.unicycle.speed.to_fixed(6))
  })

  expect endings == [
    (3080, "41.853723"), (3158, "41.731462"), (3044, "42.520777"), (3645, "30.697252"),
    (3163, "36.815302"), (3453, "35.715565"), (3964, "24.853577"), (3135, "9.066220"),
    (2830, "36.987547"),
  ]
}
