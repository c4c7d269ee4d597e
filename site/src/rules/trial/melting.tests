import ../crossings { Crossing }
import ../forecast { forecast }
import ../playing {
  after, arrives_at, holding, is_about, loads, overboard, play, run_out, run_to, run_to_change,
}
import ../solutions { at, replay }

test "ice keeps until the first throw" {
  var trial = Trial(Crossing.diminishing_returns.setup())
  run_to(edit trial, 10.0)
  expect trial.pieces[0].kilograms() == 60 and loads(trial) == (116, 39)
}

test "ice melts in a basket, counts at its present weight, and keeps once he has arrived" {
  var trial = after(:diminishing_returns, [at(1.5, 0, 1100, 430)])
  run_to(edit trial, 6.7)
  expect trial.pieces[0].place == :basket(:far) and trial.pieces[0].kilograms() == 50
  expect loads(trial).0 + loads(trial).1 == 145

  play(edit trial, [at(12.4, 1, 190, 420), at(13.4, 2, 190, 420)])
  run_out(edit trial)
  expect is_about(trial, 16.9) and arrives_at(trial, 59, "A+") and trial.pieces[0].kilograms() == 30
  run_to(edit trial, trial.seconds() + 10.0)
  expect trial.pieces[0].kilograms() == 30
}

test "ice that melts away in his arms costs no mark" {
  var trial = after(:diminishing_returns, [at(1.5, 1, 1100, 430)])
  while trial.can_throw(0) { trial.step() }
  expect trial.tick == 5670 and trial.pieces[0].place is :melted
  play(edit trial, [at(42.0, 2, 200, 340)])
  run_out(edit trial)
  expect arrives_at(trial, 82, "A+")
}

test "ice that melts away in the air is a miss, and its arc ends there" {
  var trial = after(:diminishing_returns, [at(1.5, 1, 1100, 430)])
  run_to(edit trial, 31.2)
  arc = forecast(trial, 0, Vector(1090.0, 400.0))
  expect trial.pieces[0].kilograms() == 1 and arc.outlook is :misses and arc.lob.path.size == 54

  trial.throw(0, Vector(1090.0, 400.0))
  run_to_change(edit trial, 0)
  expect trial.tick == 5670 and trial.pieces[0].place is :lost
}

test "ice that has missed melts too, and is still a miss" {
  var trial = holding([:ice, :flask])
  trial.rig = Rig(600.0, trial.pieces, 250, Weather {})
  trial.throw(0, overboard)
  run_to(edit trial, 31.0)
  expect trial.outcome is none and trial.pieces[0].kilograms() == 0
  expect trial.pieces[0].place is :lost
}

fn ice_of(kilograms: Int) -> Piece { Piece { kind: :ice, kilograms_melted: 60 - kilograms } }

// The air is still, since how a piece catches the wind isn't a matter of its weight.
test "ice plays just as any other piece of its present weight does, wherever it's thrown" (
  wait_ticks: u8,
  side: Side,
  across: i8,
  up: u8,
) {
  set_time_limit(120s)
  other = Piece { kind: each(Kind.anvil, :safe, :microscope, :globe, :thesis, :flask) }
  rest = [Piece { kind: :anvil, place: :basket(:far) }, Piece { kind: :flask }]
  var icy = Trial(Setup { pieces: [ice_of(other.kilograms())] + rest })
  var plain = Trial(Setup { pieces: [other] + rest })
  for tick in 0..4 * 180 {
    if tick == Int(wait_ticks) {
      target = plain.rig.balloon(side).rim + Vector(F64(across), -F64(up))
      plain.throw(0, target)
      icy.throw(0, target)

      // This keeps the ice from melting any further.
      icy.first_throw = none
    }

    plain.step()
    icy.step()
    expect icy.rig == plain.rig and icy.rope() == plain.rope() and icy.unicycle == plain.unicycle
    expect icy.pieces[0].place == plain.pieces[0].place
  }
}

// Drops a piece on a slant into a basket, and returns the trial as it lands. Any ice loses a
// kilogram after `thaw_ticks`.
fn dropped(piece: Piece, side: Side, thaw_ticks: Int) -> Trial {
  var trial = holding([:flask])
  position = trial.rig.balloon(side).rim - Vector(20.0, 30.0)
  trial.pieces.push(Piece {
    ..piece,
    place: :flying(Flight { position, velocity: Vector(150.0, 300.0) }),
  })

  trial.first_throw = thaw_ticks - 90
  run_to_change(edit trial, 1)
  trial
}

test "ice jolts by what it weighs as it lands, even if it melts on that very tick" {
  (side, other) = (each(Side.all), Piece { kind: each(Kind.all) })
  if other.kilograms() == 60 { return }
  plain = dropped(other, side, 1)
  for thaw_ticks in 1..=plain.tick {
    icy = dropped(ice_of(other.kilograms() + 1), side, thaw_ticks)
    expect icy.pieces[1].place == :basket(side) and icy.rig == plain.rig
  }
}

test "a sliver of ice barely stirs the basket that it lands in" {
  var trial = after(:diminishing_returns, [at(1.5, 2, 200, 530), at(26.0, 0, 1090, 380)])
  run_to_change(edit trial, 0)
  expect is_about(trial, 27.3) and trial.pieces[0].place == :basket(:far)
  expect trial.pieces[0].kilograms() == 9

  landed = trial.rig.balloon(:far).rim
  for _ in 0..180 {
    trial.step()
    shift = trial.rig.balloon(:far).rim - landed
    expect shift.y <= 1.0 and shift.x <= 3.0
  }
}

// Plays the last crossing, and brakes with the kettle, the ice and the goose at these times.
fn on_thin_ice(kettle: F64, ice: F64, goose: F64) -> Trial {
  replay(:thin_ice, [
    at(1.5, 1, 185, 500),
    at(kettle, 2, 215, 360),
    at(ice, 0, 185, 330),
    at(goose, 3, 115, 320),
  ])
}

test "ice that he has hugged down to size brakes him, and bursts no balloon" {
  trial = on_thin_ice(16.8, 18.9, 20.1)
  expect is_about(trial, 22.8) and arrives_at(trial, 99, "A")
}

test "half-melted ice doesn't brake him enough for a mark that he hasn't earned" {
  trial = on_thin_ice(16.9, 18.9, 19.9)
  expect is_about(trial, 22.8) and arrives_at(trial, 93, "A")
}

test "half-melted ice doesn't save a balloon that's bound for the spikes" {
  trial = on_thin_ice(16.6, 18.5, 20.3)
  expect is_about(trial, 22.4) and trial.outcome == Outcome.burst
}
