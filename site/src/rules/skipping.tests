import ./crossings { Crossing }
import ./playing { is_about, play, run_to }
import ./remarks { note }
import ./solutions { Throw, at }
import ./trial { Happening }
import ./vector { Vector }

fn listen(edit trial: Trial) -> List<Happening> {
  trial.take_events().map(event => event.happening)
}

// A crossing that's skipped this many seconds from its start, once he has made his throws.
fn skipped(crossing: Crossing, throws: [Throw], seconds: F64) -> Trial {
  var trial = Trial(crossing.setup()), tracing = Tracing {}
  for throw in throws {
    expect not can_skip(trial)
    play(edit trial, [throw])
  }

  run_to(edit trial, seconds)
  expect can_skip(trial)
  skip(edit trial, edit tracing)
  expect not can_skip(trial)
  trial
}

test "a skip lands the globe that's in the air, and goes on to his arrival" {
  throws = [at(1.5, 0, 1075, 430), at(7.8, 1, 175, 460), at(9.2, 2, 175, 440)]
  trial = skipped(:first_principles, throws, 9.5)
  expect is_about(trial, 17.1) and note(1, trial) == "Trial 1: arrived at 0.84 m/s."
  expect trial.pieces[2].place is :basket(:near)
}

test "a skip goes on to a crash" {
  throws = [at(1.5, 0, 1075, 430), at(2.5, 1, 1075, 450), at(3.5, 2, 1075, 450)]
  trial = skipped(:first_principles, throws, 4.0)
  expect is_about(trial, 9.7) and note(1, trial) == "Trial 1: 3.24 m/s. Invent brakes."
}

test "a box springs during a skip, and only the ending is left to hear" {
  var trial = skipped(:spring_term, [at(1.5, 1, 1075, 440), at(2.7, 0, 1060, 430)], 5.0)
  expect is_about(trial, 20.4) and note(1, trial) == "Trial 1: arrived at 0.34 m/s."
  expect trial.pieces[0].place is :basket(:near)
  expect listen(edit trial) == [:ended(:arrived(34))]
}

test "ice melts during a skip" {
  throws = [at(1.5, 0, 1085, 420), at(7.5, 1, 195, 480), at(8.5, 2, 195, 480)]
  trial = skipped(:diminishing_returns, throws, 10.0)
  expect is_about(trial, 32.5) and note(1, trial) == "Trial 1: binding confirmed sharp."
  expect trial.pieces[0].place is :melted
}

test "a skip waits out his dithering, whichever way it goes" {
  (late, end, written) = each(
    (0.0, 44.5, "Trial 1: hill remained uphill."),
    (1.0, 50.3, "Trial 1: arrived at 0.69 m/s."),
  )
  throws = [at(1.5, 0, 190, 530), at(12.0 + late, 1, 175, 480), at(13.0 + late, 2, 175, 480)]
  trial = skipped(:reverse_engineering, throws, 15.0)
  expect is_about(trial, end) and note(1, trial) == written
}

test "a knock on the head is heard with the fall that it causes" {
  var trial = skipped(:one_magnet, [at(0.0, 0, 465, 300)], 0.0)
  expect listen(edit trial) == [:met(:head), :ended(:bonked(:magnet))]
}

test "a skip stops as he scoops up the magnet, in time for the throw that wins" {
  var trial = skipped(:one_magnet, [at(1.5, 0, 835, 479)], 2.0)
  expect trial.can_throw(0) and listen(edit trial) == [:scooped]
  expect trial.seconds() < 15.3
  play(edit trial, [at(15.3, 0, 688, 505)])
  var tracing = Tracing {}
  while can_skip(trial) { skip(edit trial, edit tracing) }
  expect trial.outcome is some(:arrived(0..=90))
}

// A trial and its tracing, as the page keeps them.
data Play { trial: Trial, tracing: Tracing = Tracing {} }

// Returns what's heard on that tick.
fn Play.watch_tick(edit self) -> List<Happening> {
  @trial.step()
  @tracing.follow(@trial)
  listen(edit @trial)
}

type Across = Int where 0 <= it <= 32
type Down = Int where 8 <= it <= 14
data Toss { wait_frames: u8, across: Across, down: Down }

test "whatever is thrown, a skip leaves all as watching would, and passes no chance to throw" (
  crossing: Crossing,
  tosses: [Toss; 6],
) {
  var watched = Play { trial: Trial(crossing.setup()) }
  for toss in tosses {
    for _ in 0..3 * Int(toss.wait_frames) { _ = watched.watch_tick() }
    index = watched.trial.pieces.find_where(piece => piece.place is :held) else 0
    watched.trial.throw(index, Vector(F64(toss.across), F64(toss.down)) * 40.0)

    var hurried = copy watched
    skip(edit hurried.trial, edit hurried.tracing)
    var heard = listen(edit watched.trial)
    while watched.trial.outcome is none
        and not [0, 1, 2, 3, 4].any(i => watched.trial.can_throw(i)) {
      heard = watched.watch_tick()
    }

    expect listen(edit hurried.trial) == heard and hurried == watched
  }
}
