import ../playing {
  after, arrives_at, holding, is_about, loads, play, run_out, run_to, run_to_change,
}
import ../remarks
import ../solutions { at, replay }

test "a box weighs on its basket for four seconds, springs to the other, and stays there" {
  var trial = after(:spring_term, [at(1.5, 0, 210, 530)])
  run_to_change(edit trial, 0)
  landed = trial.tick
  expect is_about(trial, 2.6) and trial.pieces[0].place == :basket(:near)
  run_to(edit trial, 5.0)
  expect loads(trial) == (97, 18)

  run_to_change(edit trial, 0)
  expect trial.tick - landed == 4 * 180 and trial.unicycle == Unicycle {}
  expect trial.pieces[0].place is :flying(sprung)
    and sprung.position == trial.rig.balloon(:near).rim
  run_to(edit trial, 7.0)
  expect loads(trial) == (52, 18)

  run_to_change(edit trial, 0)
  expect is_about(trial, 8.4)
  for _ in 0..30 * 180 {
    expect trial.pieces[0].place == :basket(:far)
    trial.step()
  }
}

test "a box that's thrown ahead springs back, and brakes him" {
  trial = replay(:spring_term, [at(1.5, 1, 1100, 450), at(2.5, 0, 1090, 450)])
  expect trial.pieces[0].place == :basket(:near) and arrives_at(trial, 34, "A+")
}

// The ice goes ahead at 1.5 s, and the box goes behind him at this time.
fn after_late_box(seconds: F64) -> Trial {
  var trial = holding([:ice, :jack_in_the_box])
  play(edit trial, [at(1.5, 0, 1100, 430), at(seconds, 1, 190, 420)])
  run_out(edit trial)
  trial
}

test "a box that's waiting as he arrives is aboard, and never springs" {
  var trial = after_late_box(11.5)
  expect is_about(trial, 16.5) and arrives_at(trial, 61, "A+")
  for _ in 0..10 * 180 {
    expect trial.pieces[1].place == :basket(:near)
    trial.step()
  }
}

test "a box that's in mid-spring as he arrives costs a mark" {
  trial = after_late_box(11.0)
  expect arrives_at(trial, 85, "A") and trial.pieces[1].place is :flying(_)
}

test "a spring can hit him as soon as it has left the basket" {
  var trial =
    Trial(Setup { pieces: [Piece { kind: :jack_in_the_box, place: :basket(:far), countdown: 0 }] })

  trial.unicycle.along = 0.92
  trial.rig = Rig(490.0, trial.pieces, 920, Weather {})
  run_out(edit trial)
  expect trial.seconds() < 0.5 and remarks.remark(1, trial) == "jack-in-the-box returned."
}
