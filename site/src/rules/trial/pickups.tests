import ../playing { after, holding, run_to }
import ../solutions { at }

test "a magnet on the rope tilts the way, and he slows as he scoops it up" {
  var trial = holding([:magnet])
  trial.throw(0, trial.rope().point(0.85))
  run_to(edit trial, 3.0)
  expect trial.pieces[0].place is :rope(_)
  var speed = 0.0
  while trial.pieces[0].place is not :held {
    speed = trial.unicycle.speed
    trial.step()
  }

  expect speed > 30.0 and (trial.unicycle.speed - speed * 40.0 / 95.0).abs() < 1.0
}

// Rolls on until he picks something up. Returns his speed as a share of what it would otherwise
// have been on that tick.
fn share_kept_at_pickup(edit trial: Trial) -> F64 {
  while trial.outcome is none {
    before = copy trial
    trial.step()
    if trial.take_events().any(event => event.happening is :scooped) {
      var unhindered = copy before.unicycle
      unhindered.roll(trial.rig.rope(before.pieces, before.unicycle.along))
      return trial.unicycle.speed / unhindered.speed
    }
  }

  panic("he picked nothing up")
}

test "on the seventh crossing, scooping up the magnet leaves him 40/95 of his speed" {
  var trial = after(:one_magnet, [at(1.5, 0, 835, 479)])
  expect (share_kept_at_pickup(edit trial) - 40.0 / 95.0).abs() < 1e-12
}

test "a pickup shares his momentum among all that he holds, even if it's of two things at once" {
  hung = each([Kind.kettle][..], [Kind.goose][..], [Kind.magnet, :goose][..])
  pieces = hung.map(kind => Piece { kind, place: :rope(700) })
    + [Piece { kind: :flask }, Piece { kind: :anvil, place: :basket(:far) }]
  var trial = Trial(Setup { pieces })
  gained = F64(hung.sum(kind => Piece { kind }.kilograms()))
  expect (share_kept_at_pickup(edit trial) - 50.0 / (50.0 + gained)).abs() < 1e-12
}
