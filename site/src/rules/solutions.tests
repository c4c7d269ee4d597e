import ./crossings { Volume }
import ./equipment { Side }
import ./playing { run_to, throw_to }
import ./weather { cycle_ticks }

fn shifted(crossing: Crossing, ticks: Int, x: F64) -> List<Throw> {
  solution(crossing).map(throw => Throw {
    ..throw,
    tick: throw.tick + ticks,
    target: throw.target + Vector(x, 0.0),
  })
}

test "every crossing can be finished well under the gentle speed, with nothing lost" {
  crossing = each(Crossing.all)
  trial = replay(crossing, solution(crossing))
  expect trial.outcome is some(:arrived(0..=90))
  expect not trial.pieces.any(piece => piece.place is :lost | :flying(_))
}

test "a person who's a fifth of a second and ten units out still arrives gently" {
  crossing = each(Crossing.all)
  expect replay(crossing, shifted(crossing, each(-36, 36), each(-10.0, 10.0))).outcome
    is some(:arrived(_))
}

test "waiting spoils nothing, since the same weather comes round again" {
  crossing = each(Crossing.all)
  expect replay(crossing, shifted(crossing, each(1, 3) * cycle_ticks, 0.0)).outcome
    is some(:arrived(_))
}

test "every crossing starts uphill, and stays so until he throws something" {
  var trial = Trial(each(Crossing.all).setup())
  for _ in 0..2 * cycle_ticks {
    trial.step()
    expect trial.rope().slope(trial.unicycle.along) < 0.0 and trial.outcome is none
  }
}

test "every crossing ends in a crash if he gets rolling and lobs nothing backward" {
  crossing = each(Crossing.all)

  // A box that's thrown ahead would lob itself backward, so he gets rolling without that.
  opening: List<Throw> = match crossing {
    :spring_term => [at(1.5, 0, 210, 530)]
    :resubmission => solution(crossing)[..1]
    else => solution(crossing).filter(throw => throw.tick < 3 * 180)
  }

  // On the last crossing he's already too fast when the melting lifts a balloon into the binding.
  trial = replay(crossing, opening)
  if crossing is :thin_ice {
    expect trial.outcome is some(:burst) and trial.unicycle.centimeters_per_second() > 120
  } else {
    expect trial.outcome is some(:crashed(_))
  }
}

test "a rehearsal doesn't count a throw that he can't make" {
  worked = solution(:first_principles)
  (already_thrown, no_such_piece, too_late) =
    (at(12.0, 0, 200, 400), at(12.0, 3, 200, 400), at(80.0, 2, 200, 400))
  expect rehearse(:first_principles, worked + [already_thrown, no_such_piece]).throws_made == 3
  expect rehearse(:first_principles, worked[..2] + [too_late]).throws_made == 2
}

test "each worked example in Volume I ends on its own exact tick, at its own exact speed" {
  endings = Crossing.all[..9].map(crossing => {
    trial = replay(crossing, solution(crossing))
    (trial.tick, trial.unicycle.speed.to_fixed(6))
  })

  expect endings == [
    (3080, "41.853723"), (3158, "41.731462"), (3044, "42.520777"), (3645, "30.697252"),
    (3163, "36.815302"), (3453, "35.715565"), (3964, "24.853577"), (3135, "9.066220"),
    (2830, "36.987547"),
  ]
}

test "each worked example in Volume II ends on its own exact tick, at its own exact speed" {
  endings = Volume.second.crossings().map(crossing => {
    trial = replay(crossing, solution(crossing))
    (trial.tick, trial.outcome else panic("the example hasn't ended"))
  })

  expect endings == [
    (3104, :arrived(48)), (3680, :arrived(34)), (4392, :arrived(77)), (4299, :arrived(22)),
    (3260, :arrived(52)), (4316, :arrived(62)),
  ]
}

// The targets on one level, this far below a basket's rim, from which a piece first lands in it.
fn ways_into(trial: Trial, index: Int, side: Side, below: F64) -> List<Vector> {
  rim = trial.rig.balloon(side).rim
  List.filled_by(41, step => rim + Vector(12.0 * F64(step - 20), below)).filter(target => {
    var thrown = copy trial
    thrown.throw(index, target)
    while thrown.pieces[index].place is :flying(_) { thrown.step() }
    thrown.pieces[index].place == :basket(side)
  })
}

// How a player reads the recipe. `quarter` says which of the targets that would do is taken, from
// the leftmost to the rightmost.
data Style { below: F64 = 0.0, quarter: Int = 2, keeps_geese: Bool = false }

fn lob_into(edit trial: Trial, index: Int, side: Side, style: Style) {
  for raised in [0.0, 100.0, 200.0] {
    targets = ways_into(trial, index, side, style.below - raised)
    if not targets.is_empty() {
      return trial.throw(index, targets[(targets.size - 1) * style.quarter / 4])
    }
  }

  // Nothing lands in a basket whose balloon is about to burst.
  throw_to(edit trial, index, side)
}

// The heaviest piece goes into the far basket at 1.5 s. Once he's `from` of the way along, the rest
// go into the near one, a second apart.
fn plain_recipe(crossing: Crossing, from: F64, style: Style) -> Trial {
  var trial = Trial(crossing.setup())
  run_to(edit trial, 1.5)
  heaviest = List
    .filled_by(trial.pieces.size, index => index)
    .max_by(index => trial.pieces[index].kilograms())
  lob_into(edit trial, heaviest else panic("no pieces"), :far, style)

  var due: Int? = none
  while trial.outcome is none and trial.seconds() < 90.0 {
    if due is none and trial.unicycle.along >= from { due = trial.tick }
    next = trial.pieces.find_where(
      piece => piece.place is :held and not (style.keeps_geese and piece.kind is :goose)
    )
    if due is some(tick) and trial.tick >= tick and next is some(index) {
      lob_into(edit trial, index, :near, style)
      due = trial.tick + 180
    }

    trial.step()
  }

  trial
}

test "the plain recipe arrives on the first crossing" {
  expect plain_recipe(:first_principles, each(0.4, 0.45), Style {}).outcome is some(:arrived(_))
}

test "the plain recipe arrives nowhere in the second volume, however it's aimed" {
  set_time_limit(120s)
  (crossing, from) = (each(Volume.second.crossings()), each(0.35, 0.4, 0.45))
  keeps_geese = each(false, true)
  for below in [20.0, -20.0, -70.0] {
    for quarter in [0, 2, 4] {
      expect plain_recipe(crossing, from, Style { below, quarter, keeps_geese }).outcome
        is not some(:arrived(_))
    }
  }
}

// For each worked throw, whether it goes forward, and how far along he is as he makes it.
fn moves(crossing: Crossing) -> List<(Bool, F64)> {
  var trial = Trial(crossing.setup()), made = List<(Bool, F64)>()
  throws = solution(crossing)
  for throw in throws {
    while trial.tick < throw.tick { follow(edit trial, throws) }
    made.push((throw.target.x > trial.hands().x, trial.unicycle.along))
  }

  made
}

test "one example starts backward, one throws forward late, and one brakes only after the middle" {
  expect moves(:reverse_engineering)[0].0 == false
  expect moves(:resubmission).any(((is_forward, along)) => is_forward and along > 0.4)
  brakes = moves(:diminishing_returns).filter(((is_forward, _)) => not is_forward)
  expect brakes.size == 2 and brakes.all(((_, along)) => along > 0.5)
}
