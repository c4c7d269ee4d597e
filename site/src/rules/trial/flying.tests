import ../crossings { Crossing }
import ../forecast { forecast }
import ../playing { after, holding, run_to }
import ../solutions { at }

// Runs the trial until all has landed. Returns how near to the middle of an envelope anything came,
// and the most bounces that were heard in a quarter of a second.
fn watch_bounces(edit trial: Trial) -> (F64, Int) {
  var nearest = 1000.0, most = 0, recent = List<Int>()
  while trial.pieces.any(piece => piece.place is :flying(_)) {
    trial.step()
    for piece in trial.pieces {
      :flying(flight) = piece.place else continue
      for side in Side.all {
        nearest = min(nearest, flight.position.distance_to(trial.rig.balloon(side).envelope))
      }
    }

    for event in trial.take_events() {
      if event.happening is :met(:bounce) { recent.push(trial.tick) }
    }

    recent.retain(tick => tick > trial.tick - 45)
    most = max(most, recent.size)
  }

  (nearest, most)
}

test "an anvil that lands on a rising balloon stays outside it, and doesn't buzz" {
  var trial =
    after(:first_principles, [at(4.5, 1, 341, 488), at(5.017, 2, 893, 636), at(6.672, 0, 46, 306)])
  (nearest, bounces) = watch_bounces(edit trial)
  expect nearest > 74.0 and bounces is 1..=4
}

test "nothing that's thrown at a balloon, a basket or an obstacle gets inside a balloon, or buzzes" {
  set_time_limit(120s)
  start = Trial(each(Crossing.all).setup())
  balloons = Side.all.map(side => start.rig.balloon(side))
  marks = balloons.map(balloon => balloon.envelope - Vector(0.0, 90.0))
    + balloons.map(balloon => balloon.rim + Vector(0.0, 40.0))
    + start.obstacles.map(obstacle => obstacle.center - Vector(0.0, 60.0))

  for index in 0..start.pieces.size {
    for mark in marks {
      for offset in -120..=120 by 4 {
        var trial = copy start
        trial.throw(index, mark + Vector(F64(offset), 0.0))
        (nearest, bounces) = watch_bounces(edit trial)
        expect nearest > 74.0 and bounces <= 4
      }
    }
  }
}

test "an anvil that comes down on the near balloon is clear of it within half a second" {
  var trial = Trial(Crossing.first_principles.setup())
  run_to(edit trial, 1.0)
  dots = forecast(trial, 0, Vector(140.0, 360.0)).lob.path
  trial.throw(0, Vector(140.0, 360.0))

  var path = List<Vector>(), close_ticks = List<Int>()
  while trial.pieces[0].place is :flying(flight) {
    path.push(flight.position)
    if flight.position.distance_to(trial.rig.balloon(:near).envelope) < 82.0 {
      close_ticks.push(trial.tick)
    }

    trial.step()
  }

  expect close_ticks[close_ticks.size - 1] - close_ticks[0] <= 90
  expect path == dots
}

// Runs the trial until a piece has landed. Returns the ticks at which it was within six units of
// touching a ball, whose middle may move.
fn ticks_on(edit trial: Trial, index: Int, radius: F64, middle: fn(Trial) -> Vector) -> List<Int> {
  var ticks = List<Int>()
  while trial.pieces[index].place is :flying(flight) {
    if flight.position.distance_to(middle(trial)) < radius + 12.0 + 6.0 { ticks.push(trial.tick) }
    trial.step()
  }

  ticks
}

test "no piece spends more than half a second on a balloon, in all its bounces" {
  set_time_limit(120s)
  (start, side) = (Trial(each(Crossing.all).setup()), each(Side.all))
  var touches = 0
  for index in 0..start.pieces.size {
    for height in [0.0, 80.0] {
      for offset in -150..=150 by 5 {
        var trial = copy start
        trial.throw(index, start.rig.balloon(side).envelope + Vector(F64(offset), -height))
        ticks = ticks_on(edit trial, index, 64.0, now => now.rig.balloon(side).envelope)
        expect ticks.size <= 90
        if not ticks.is_empty() { touches += 1 }
      }
    }
  }

  expect touches > 30
}

test "no piece stays on the eraser for three quarters of a second on end" {
  set_time_limit(120s)
  (start, index) = (Trial(Crossing.errata.setup()), each(0..4))
  eraser = start.obstacles[0]
  for height in [0.0, 30.0, 60.0] {
    for offset in -80..=80 {
      var trial = copy start
      trial.throw(index, eraser.center + Vector(F64(offset), -height))
      ticks = ticks_on(edit trial, index, eraser.radius, _ => eraser.center)
      for last in 135..ticks.size { expect ticks[last] - ticks[last - 135] > 135 }
    }
  }
}

type Index = Int where -1 <= it <= 4
type Across = Int where 0 <= it <= 32
type Down = Int where 0 <= it <= 18
data Toss { wait_ticks: u8, index: Index, across: Across, down: Down }

test "whatever he throws, he stays on the rope's span and everything comes down" (
  throws: List<Toss>,
  breeze: i8,
) {
  weather = Weather { breeze: 2.0 * F64(breeze), gusts: 150.0, burner_x: 640.0 }
  var trial = holding([:anvil, :goose, :kettle, :flask], weather: weather)
  for throw in throws[..min(throws.size, 8)] {
    for _ in 0..Int(throw.wait_ticks) { trial.step() }
    trial.throw(throw.index, Vector(F64(throw.across), F64(throw.down)) * 40.0)
    expect 0.25 <= trial.unicycle.along <= 1.0
  }

  last_throw = trial.tick
  while trial.pieces.any(piece => piece.place is :flying(_)) {
    trial.step()
    expect trial.tick - last_throw < 20 * 180
  }
}
