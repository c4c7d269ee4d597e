// The aiming arc has no physics of its own. It makes the throw in a copy of the trial and watches
// what happens, so it knows every gust and bounce, and where the baskets will have got to.
import ./equipment { Place }
import ./sheet
import ./trial { Trial }
import ./vector { Vector }

const longest_flight = 20 * sheet.ticks_per_second

// `path` has the piece's position at each tick of its flight, and `after` is the trial as it ends.
pub data Forecast { path: List<Vector>, landing: Place, after: Trial }

pub fn Forecast.hits_him(self) -> Bool { @after.outcome is some(:bonked(_)) }

// Whether the arc is drawn in green.
pub fn Forecast.is_safe(self) -> Bool {
  // That's a promise that the piece ends up aboard, and that nothing hits him meanwhile.
  spec is_aboard = @landing is :basket(_) | :rope(_) | :held
  claim result == (is_aboard and @after.outcome is not some(:bonked(_)))

  @landing is not :lost | :flying(_) and not @hits_him()
}

pub fn forecast(now: Trial, index: Int, target: Vector) -> Forecast {
  require now.can_throw(index)
  spec launched = thrown(now, index, target)

  // Each point is where the piece really is at that tick, and the path goes on until it lands.
  claim every tick in 0..result.path.size {
    identical(position(later(launched, tick), index), some(result.path[tick]))
  }

  claim identical(result.after, later(launched, result.path.size))
  claim identical(result.landing, result.after.pieces[index].place)
  claim result.landing is not :flying(_) or result.path.size == longest_flight

  // If the arc is green, the piece lands aboard, nothing hits him, and no other piece is the worse.
  claim if result.is_safe() {
    lands_aboard(launched, index)
      and later(launched, longest_flight).outcome is not some(:bonked(_))
      and every other in 0..now.pieces.size { not is_spoiled(now, launched, other) }
  }

  var after = copy now
  after.throw(index, target)
  var path = List<Vector>()
  while path.size < longest_flight {
    invariant identical(after, later(launched, path.size))

    point = position(after, index) else break
    path.push(point)
    after.step()
  }

  Forecast { path, landing: after.pieces[index].place, after }
}

fn position(trial: Trial, index: Int) -> Vector? {
  if trial.pieces.get(index)?.place is some(:flying(flight)) { flight.position } else { none }
}

// The trial some ticks on, if nothing is thrown meanwhile.
spec fn later(trial: Trial, ticks: Int) -> Trial {
  if ticks <= 0 { trial } else { stepped(later(trial, ticks - 1)) }
}

// Where a piece first comes down. It's still flying if that takes more than this many ticks.
spec fn fate(trial: Trial, index: Int, ticks: Int) -> Place? {
  if ticks <= 0 or fate(trial, index, ticks - 1) is some(:flying(_)) {
    later(trial, ticks).pieces.get(index)?.place
  } else {
    fate(trial, index, ticks - 1)
  }
}

spec fn lands_aboard(trial: Trial, index: Int) -> Bool {
  trial.pieces.get(index)?.place is some(:flying(_))
    and fate(trial, index, longest_flight) is some(:basket(_) | :rope(_) | :held)
}

// Whether a piece in the air would land aboard without a throw, and won't with it.
spec fn is_spoiled(now: Trial, launched: Trial, index: Int) -> Bool {
  lands_aboard(now, index) and not lands_aboard(launched, index)
}

fn thrown(take trial: Trial, index: Int, target: Vector) -> Trial {
  trial.throw(index, target)
  trial
}

fn stepped(take trial: Trial) -> Trial {
  trial.step()
  trial
}
