// The aiming arc has no physics of its own. It makes the throw in a copy of the trial and watches
// what happens, so it knows every gust and bounce, and where the baskets will have got to.
import ./equipment { Place }
import ./sheet
import ./trial { Trial }
import ./vector { Vector }

const longest_flight = 20 * sheet.ticks_per_second

// `path` has the piece's position at each tick of its flight, and `after` is the trial as it ends.
pub data Forecast { path: List<Vector>, landing: Place, after: Trial }

pub fn Forecast.hits_him(self) -> Bool { @after.outcome is some(:bonked(_)) }

// Whether the arc is drawn in green.
pub fn Forecast.is_safe(self) -> Bool {
  // That's a promise that the piece ends up aboard, and that nothing hits him meanwhile.
  spec is_aboard = @landing is :basket(_) | :rope(_) | :held
  claim result == (is_aboard and @after.outcome is not some(:bonked(_)))

  @landing is not :lost | :flying(_) and not @hits_him()
}

pub fn forecast(now: Trial, index: Int, target: Vector) -> Forecast {
  require now.can_throw(index)

  // Each point is where the piece really is at that tick, and the path goes on until it lands.
  claim every tick in 0..result.path.size {
    identical(position(later(now, index, target, tick), index), some(result.path[tick]))
  }

  claim identical(result.after, later(now, index, target, result.path.size))
  claim identical(result.landing, result.after.pieces[index].place)
  claim result.landing is not :flying(_) or result.path.size == longest_flight

  var after = copy now
  after.throw(index, target)
  var path = List<Vector>()
  while path.size < longest_flight {
    invariant identical(after, later(now, index, target, path.size))

    point = position(after, index) else break
    path.push(point)
    after.step()
  }

  Forecast { path, landing: after.pieces[index].place, after }
}

fn position(trial: Trial, index: Int) -> Vector? {
  if trial.pieces.get(index)?.place is some(:flying(flight)) { flight.position } else { none }
}

// The trial some ticks after a throw, if nothing else is thrown meanwhile.
spec fn later(now: Trial, index: Int, target: Vector, ticks: Int) -> Trial {
  if ticks <= 0 {
    thrown(now, index, target)
  } else {
    stepped(later(now, index, target, ticks - 1))
  }
}

fn thrown(take trial: Trial, index: Int, target: Vector) -> Trial {
  trial.throw(index, target)
  trial
}

fn stepped(take trial: Trial) -> Trial {
  trial.step()
  trial
}
