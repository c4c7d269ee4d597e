import ./crossings { Crossing }
import ./remarks
import ./trial { Happening, Outcome }
import ./vector { Vector }

// A trial and its tracing, as the page keeps them.
data Play { trial: Trial, tracing: Tracing = Tracing {} }

// Returns what's heard on that tick.
fn Play.watch_tick(edit self) -> List<Happening> {
  @trial.step()
  @tracing.follow(@trial)
  @listen()
}

fn Play.listen(edit self) -> List<Happening> { @trial.take_events().map(event => event.happening) }

fn Play.watch_to(edit self, seconds: F64) {
  while @trial.seconds() < seconds - 0.001 { _ = @watch_tick() }
}

// Each throw has its time, the piece's index and its target.
fn skipped(crossing: Crossing, throws: [(F64, Int, F64, F64)], at: F64) -> Play {
  var play = Play { trial: Trial(crossing.setup()) }
  for (seconds, index, x, y) in throws {
    play.watch_to(seconds)
    expect not can_skip(play.trial)
    play.trial.throw(index, Vector(x, y))
  }

  play.watch_to(at)
  expect can_skip(play.trial)
  skip(edit play.trial, edit play.tracing)
  expect not can_skip(play.trial)
  play
}

fn Play.ends(self, seconds: F64, note: Str) -> Bool {
  (@trial.seconds() - seconds).abs() <= 0.1 and remarks.note(1, @trial) == note
}

test "a skip lands the globe that's in the air, and goes on to his arrival" {
  throws = [(1.5, 0, 1075.0, 430.0), (7.8, 1, 175.0, 460.0), (9.2, 2, 175.0, 440.0)]
  play = skipped(:first_principles, throws, 9.5)
  expect play.ends(17.1, "Trial 1: arrived at 0.84 m/s.")
  expect play.trial.pieces[2].place is :basket(:near)
}

test "a skip goes on to a crash" {
  throws = [(1.5, 0, 1075.0, 430.0), (2.5, 1, 1075.0, 450.0), (3.5, 2, 1075.0, 450.0)]
  expect skipped(:first_principles, throws, 4.0).ends(9.7, "Trial 1: 3.24 m/s. Invent brakes.")
}

test "a box springs during a skip, and only the ending is left to hear" {
  var play = skipped(:spring_term, [(1.5, 1, 1075.0, 440.0), (2.7, 0, 1060.0, 430.0)], 5.0)
  expect play.ends(20.4, "Trial 1: arrived at 0.34 m/s.")
  expect play.trial.pieces[0].place is :basket(:near)
  expect play.listen() == [:ended(:arrived(34))]
}

test "ice melts during a skip" {
  throws = [(1.5, 0, 1085.0, 420.0), (7.5, 1, 195.0, 480.0), (8.5, 2, 195.0, 480.0)]
  play = skipped(:diminishing_returns, throws, 10.0)
  expect play.ends(32.5, "Trial 1: binding confirmed sharp.")
  expect play.trial.pieces[0].place is :melted
}

test "a skip waits out his dithering, whichever way it goes" {
  (late, end, note) = each(
    (0.0, 44.5, "Trial 1: hill remained uphill."),
    (1.0, 50.3, "Trial 1: arrived at 0.69 m/s."),
  )
  throws = [(1.5, 0, 190.0, 530.0), (12.0 + late, 1, 175.0, 480.0), (13.0 + late, 2, 175.0, 480.0)]
  expect skipped(:reverse_engineering, throws, 15.0).ends(end, note)
}

test "a knock on the head is heard with the fall that it causes" {
  var play = skipped(:one_magnet, [(0.0, 0, 465.0, 300.0)], 0.0)
  expect play.listen() == [:met(:head), :ended(:bonked(:magnet))]
}

test "a skip stops as he scoops up the magnet, in time for the throw that wins" {
  var play = skipped(:one_magnet, [(1.5, 0, 835.0, 479.0)], 2.0)
  expect play.trial.can_throw(0) and play.listen() == [:scooped]
  expect play.trial.seconds() < 15.3
  play.watch_to(15.3)
  play.trial.throw(0, Vector(688.0, 505.0))
  while can_skip(play.trial) { skip(edit play.trial, edit play.tracing) }
  expect play.trial.outcome is some(:arrived(0..=90))
}

type Across = Int where 0 <= it <= 32
type Down = Int where 8 <= it <= 14
data Toss { wait_frames: u8, across: Across, down: Down }

test "whatever is thrown, a skip leaves all as watching would, and passes no chance to throw" (
  crossing: Crossing,
  tosses: [Toss; 6],
) {
  var watched = Play { trial: Trial(crossing.setup()) }
  for toss in tosses {
    for _ in 0..3 * Int(toss.wait_frames) { _ = watched.watch_tick() }
    index = watched.trial.pieces.find_where(piece => piece.place is :held) else 0
    watched.trial.throw(index, Vector(F64(toss.across), F64(toss.down)) * 40.0)

    var hurried = copy watched
    skip(edit hurried.trial, edit hurried.tracing)
    var heard = watched.listen()
    while watched.trial.outcome is none
        and not [0, 1, 2, 3, 4].any(i => watched.trial.can_throw(i)) {
      heard = watched.watch_tick()
    }

    expect hurried.listen() == heard and hurried == watched
  }
}
