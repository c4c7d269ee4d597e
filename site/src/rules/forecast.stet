// The aiming arc has no physics of its own. It makes the throw in a copy of the trial and watches
// what happens, so it knows every gust and bounce, and where the baskets will have got to.
import ./equipment { Kind, Place }
import ./sheet
import ./trial { Trial }
import ./vector { Vector }

const longest_flight = 20 * sheet.ticks_per_second

// What will come of a throw if nothing more is thrown. The first of these that applies is given.
pub type Outlook = hits_him | misses | loses(Kind) | safe

// `path` has the piece's position at each tick of its flight, and `after` is the trial as it ends.
pub data Forecast { path: List<Vector>, landing: Place, after: Trial, outlook: Outlook }

pub fn forecast(now: Trial, index: Int, target: Vector) -> Forecast {
  require now.can_throw(index)
  spec launched = thrown(now, index, target)

  // Each point is where the piece really is at that tick, and the path goes on until it lands.
  claim every tick in 0..result.path.size {
    identical(position(later(launched, tick), index), some(result.path[tick]))
  }

  claim identical(result.after, later(launched, result.path.size))
  claim identical(result.landing, result.after.pieces[index].place)
  claim result.landing is not :flying(_) or result.path.size == longest_flight

  // If the arc is green, the piece lands aboard, nothing hits him, and no other piece is the worse.
  claim if result.outlook is :safe {
    lands_aboard(launched, index)
      and not is_hit(later(launched, longest_flight))
      and every other in 0..now.pieces.size { not is_spoiled(now, launched, other) }
  }

  // Otherwise it gives the first warning that's true.
  spec will_be_hit = is_hit(later(launched, longest_flight))
  claim (result.outlook is :hits_him) == will_be_hit
  claim (result.outlook is :misses) == (not will_be_hit and not lands_aboard(launched, index))
  claim if result.outlook is :loses(kind) { is_worst_loss(now, launched, kind) }

  var preview = Preview(thrown(now, index, target))
  var path = List<Vector>()
  while path.size < longest_flight {
    point = position(preview.trial, index) else break
    path.push(point)
    preview.step()
  }

  after = copy preview.trial
  preview.finish()
  outlook: Outlook = if preview.trial.outcome is some(:bonked(_)) {
    :hits_him
  } else if not preview.has_landed_aboard(index) {
    :misses
  } else if worst_loss(now, preview) is some(kind) {
    :loses(kind)
  } else {
    :safe
  }

  Forecast { path, landing: after.pieces[index].place, after, outlook }
}

fn worst_loss(now: Trial, preview: Preview) -> Kind? {
  proved require preview.is_final() and preview.start.pieces.size == now.pieces.size
  proved require every index, piece in now.pieces {
    piece.place is not :flying(_) or preview.start.pieces[index].place is :flying(_)
  }

  claim match result {
    some(kind) => is_worst_loss(now, preview.start, kind)
    none => every index in 0..now.pieces.size { not is_spoiled(now, preview.start, index) }
  }

  strays = List
    .filled_by(now.pieces.size, index => index)
    .filter(index => now.pieces[index].place is :flying(_) and not preview.has_landed_aboard(index))

  // This runs for every frame, so it only plays the trial again if there's something to explain.
  if strays.is_empty() { return none }
  var unthrown = Preview(now)
  unthrown.finish()
  spoiled = strays.filter(index => unthrown.has_landed_aboard(index))
  now.pieces[try spoiled.max_by(index => now.pieces[index].kilograms())].kind
}

// A trial that's played on from `start` with no more throws. `fates` has where each piece first
// came down, since one that has landed can still be scooped up and dropped.
type Preview { start: Trial, ticks: Int = 0, trial: Trial, fates: List<Place> }
  claim 0 <= @ticks <= longest_flight and identical(@trial, later(@start, @ticks))
  claim @fates.size == @start.pieces.size and @trial.pieces.size == @start.pieces.size
  claim every index, place in @fates { identical(some(place), fate(@start, index, @ticks)) }

  // Until the trial ends, nothing that has come down goes up again.
  claim @trial.outcome is not none or every index, piece in @trial.pieces {
    piece.place is not :flying(_) or @fates[index] is :flying(_)
  }

fn Preview.new(start: Trial) -> Preview {
  Preview { start, trial: start, fates: start.pieces.map(piece => piece.place) }
}

fn Preview.step(edit self) {
  proved require @ticks < longest_flight
  claim @ticks == old @ticks + 1 and identical(@start, old @start)

  @trial.step()
  @ticks += 1
  for index, piece in @trial.pieces {
    if @fates[index] is :flying(_) { @fates[index] = piece.place }
  }
}

// Plays on until all has come down, or the time is up.
fn Preview.finish(edit self) {
  claim identical(@start, old @start) and @is_final()

  while @ticks < longest_flight and @fates.any(place => place is :flying(_)) { @step() }
  prove every index in 0..@fates.size {
    identical(fate(@start, index, longest_flight), fate(@start, index, @ticks))
  } by {
    fate_is_final(@start, index, @ticks, longest_flight)
  }

  proof calm_is_final(@start, @ticks, longest_flight)
}

// Whether it shows all that the whole twenty seconds would.
spec fn Preview.is_final(self) -> Bool {
  is_hit(@trial) == is_hit(later(@start, longest_flight))
    and every index, place in @fates { identical(some(place), fate(@start, index, longest_flight)) }
}

fn Preview.has_landed_aboard(self, index: Int) -> Bool { @fates[index] is not :lost | :flying(_) }

fn position(trial: Trial, index: Int) -> Vector? {
  if trial.pieces.get(index)?.place is some(:flying(flight)) { flight.position } else { none }
}

// The trial some ticks on, if nothing is thrown meanwhile. A tick that panicked would stop it.
spec fn later(trial: Trial, ticks: Int) -> Trial {
  if ticks <= 0 { return trial }
  before = later(trial, ticks - 1)
  stepped(before) else before
}

// Where a piece first comes down. It's still flying if that takes more than this many ticks.
spec fn fate(trial: Trial, index: Int, ticks: Int) -> Place? {
  if ticks <= 0 or fate(trial, index, ticks - 1) is some(:flying(_)) {
    later(trial, ticks).pieces.get(index)?.place
  } else {
    fate(trial, index, ticks - 1)
  }
}

spec fn is_hit(trial: Trial) -> Bool { trial.outcome is some(:bonked(_)) }

spec fn lands_aboard(trial: Trial, index: Int) -> Bool {
  trial.pieces.get(index)?.place is some(:flying(_))
    and fate(trial, index, longest_flight) is some(:basket(_) | :rope(_) | :held)
}

// Whether a piece in the air would land aboard without a throw, and won't with it.
spec fn is_spoiled(now: Trial, launched: Trial, index: Int) -> Bool {
  lands_aboard(now, index) and not lands_aboard(launched, index)
}

// Whether the heaviest piece that's spoiled, or the first of those in a tie, is of this kind.
spec fn is_worst_loss(now: Trial, launched: Trial, kind: Kind) -> Bool {
  any worst, named in now.pieces {
    named.kind == kind and is_spoiled(now, launched, worst) and every other, piece in now.pieces {
      not is_spoiled(now, launched, other)
        or piece.kilograms() < named.kilograms()
        or (piece.kilograms() == named.kilograms() and other >= worst)
    }
  }
}

proof fn fate_is_final(trial: Trial, index: Int, from: Int, to: Int) {
  require 0 <= from <= to
  claim if fate(trial, index, from) is not some(:flying(_)) {
    identical(fate(trial, index, to), fate(trial, index, from))
  }

  if from < to { fate_is_final(trial, index, from, to - 1) }
}

spec fn is_calm(trial: Trial) -> Bool {
  trial.outcome is not none or every piece in trial.pieces { piece.place is not :flying(_) }
}

// Once the trial has ended or the air is empty, nothing more can hit him.
proof fn calm_is_final(trial: Trial, from: Int, to: Int) {
  require 0 <= from <= to
  claim if is_calm(later(trial, from)) {
    is_calm(later(trial, to)) and is_hit(later(trial, to)) == is_hit(later(trial, from))
  }

  if from < to { calm_is_final(trial, from, to - 1) }
}

fn thrown(take trial: Trial, index: Int, target: Vector) -> Trial {
  trial.throw(index, target)
  trial
}

// To a proof, this is none if the tick panics.
fn stepped(take trial: Trial) -> Trial? {
  trial.step()
  trial
}
