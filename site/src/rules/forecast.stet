// The aiming arc has no physics of its own. It makes the throw in a copy of the trial and watches
// what happens, so it knows every gust and bounce, and where the baskets will have got to.
import ./equipment { Kind, Piece, Place }
import ./sheet
import ./trial { Trial }
import ./vector { Vector }

const longest_flight = 20 * sheet.ticks_per_second

// What will come of a throw if nothing more is thrown. The first of these that applies is given.
pub type Outlook = hits_him | misses | loses(Kind) | safe

// One flight of a piece, which starts `delay` ticks after the throw. `path` has its position at
// each tick, and `after` is the trial as it ends.
pub data Leg { delay: Int, path: List<Vector>, landing: Place, after: Trial }

// Only a jack-in-the-box has a `spring`, and only if the trial lasts that long.
pub data Forecast { lob: Leg, spring: Leg?, outlook: Outlook }

pub fn forecast(now: Trial, index: Int, target: Vector) -> Forecast {
  require now.can_throw(index)
  spec launched = thrown(now, index, target)

  // The dots are true from the throw on, and again from the spring.
  claim result.lob.delay == 0 and is_true(result.lob, launched, index)
  claim if result.spring is some(leg) { is_true(leg, launched, index) }

  // No flight is left out between them, and a piece that lands aboard does so where they end.
  claim if result.spring is some(leg) {
    every tick in result.lob.path.size..leg.delay { is_waiting(later(launched, tick), index) }
  }

  claim if lands_aboard(launched, index) {
    identical(fate(launched, index, longest_flight), some((result.spring else result.lob).landing))
  }

  // If the arc is green, the piece lands aboard, nothing hits him, and no other piece is the worse.
  claim if result.outlook is :safe {
    lands_aboard(launched, index)
      and not is_hit(later(launched, longest_flight))
      and every other in 0..now.pieces.size { not is_spoiled(now, launched, other) }
  }

  // Nor is it lost later on. Only a thing with a hook can be, if he picks it up and then falls.
  claim if result.outlook is :safe and now.pieces[index].kind is not :kettle | :magnet | :goose {
    later(launched, longest_flight).pieces.get(index)?.place is some(:basket(_) | :melted)
  }

  // Otherwise it gives the first warning that's true.
  spec will_be_hit = is_hit(later(launched, longest_flight))
  claim (result.outlook is :hits_him) == will_be_hit
  claim (result.outlook is :misses) == (not will_be_hit and not lands_aboard(launched, index))
  claim if result.outlook is :loses(kind) { is_worst_loss(now, launched, kind) }

  var preview = Preview(thrown(now, index, target))
  lob = preview.follow(index)
  spring = if preview.wait_for_spring(index) { preview.follow(index) } else { none }
  proof fate_is_final(launched, index, preview.ticks, longest_flight)
  proof stays_aboard(launched, index, longest_flight)
  preview.finish()
  outlook: Outlook = if preview.trial.outcome is some(:bonked(_)) {
    :hits_him
  } else if not preview.has_landed_aboard(index) {
    :misses
  } else if worst_loss(now, preview) is some(kind) {
    :loses(kind)
  } else {
    :safe
  }

  Forecast { lob, spring, outlook }
}

// Each point is where the piece really is at that tick, and the path goes on until it lands.
spec fn is_true(leg: Leg, launched: Trial, index: Int) -> Bool {
  end = leg.delay + leg.path.size
  identical(leg.after, later(launched, end))
    and identical(some(leg.landing), leg.after.pieces.get(index)?.place)
    and (leg.landing is not :flying(_) or end == longest_flight)
    and every tick, point in leg.path {
      identical(position(later(launched, leg.delay + tick), index), some(point))
    }
}

fn worst_loss(now: Trial, preview: Preview) -> Kind? {
  proved require preview.is_final() and preview.start.pieces.size == now.pieces.size
  proved require every index in 0..now.pieces.size {
    not is_in_air(now, index) or is_in_air(preview.start, index)
  }

  claim match result {
    some(kind) => is_worst_loss(now, preview.start, kind)
    none => every index in 0..now.pieces.size { not is_spoiled(now, preview.start, index) }
  }

  strays = List
    .filled_by(now.pieces.size, index => index)
    .filter(
      index => resting_place(now, now.pieces[index]) is none
        and not preview.has_landed_aboard(index)
    )

  // This runs for every frame, so it only plays the trial again if there's something to explain.
  if strays.is_empty() { return none }
  var unthrown = Preview(now)
  unthrown.finish()
  spoiled = strays.filter(index => unthrown.has_landed_aboard(index))
  now.pieces[try spoiled.max_by(index => now.pieces[index].kilograms())].kind
}

// A trial that's played on from `start` with no more throws. `fates` has where each piece first
// came to rest, since one that has can still melt, or be scooped up and dropped.
type Preview { start: Trial, ticks: Int = 0, trial: Trial, fates: List<Place?> }
  claim 0 <= @ticks <= longest_flight and identical(@trial, later(@start, @ticks))
  claim @fates.size == @start.pieces.size and @trial.pieces.size == @start.pieces.size
  claim every index, place in @fates { identical(place, fate(@start, index, @ticks)) }

  // Until the trial ends, nothing that has come to rest goes up again.
  claim @trial.outcome is not none
    or every index, place in @fates { place is none or not is_in_air(@trial, index) }

fn Preview.new(start: Trial) -> Preview {
  Preview { start, trial: start, fates: start.pieces.map(piece => resting_place(start, piece)) }
}

fn Preview.step(edit self) {
  proved require @ticks < longest_flight
  claim @ticks == old @ticks + 1 and identical(@start, old @start)
  claim every index, piece in old @trial.pieces {
    not piece.is_wound()
      or @trial.pieces[index].place is :flying(_)
      or identical(@trial.pieces[index].place, piece.place)
  }

  @trial.step()
  @ticks += 1
  for index, piece in @trial.pieces {
    if @fates[index] is none { @fates[index] = resting_place(@trial, piece) }
  }
}

// Whether a piece is still in the air, or has stayed where it came to rest.
spec fn Preview.is_current(self, index: Int) -> Bool {
  0 <= index < @fates.size and identical(@fates[index], resting_place(@trial, @trial.pieces[index]))
}

// Plays on for as long as a piece flies.
fn Preview.follow(edit self, index: Int) -> Leg {
  proved require @is_current(index)
  claim identical(@start, old @start) and @is_current(index)
  claim result.delay == old @ticks and @ticks == result.delay + result.path.size
  claim is_true(result, @start, index) and identical(result.landing, @trial.pieces[index].place)
  claim old @trial.pieces[index].sprang_from is none or @trial.pieces[index].sprang_from is not none

  delay = @ticks
  var path = List<Vector>()
  while @ticks < longest_flight {
    point = position(@trial, index) else break
    path.push(point)
    @step()
  }

  Leg { delay, path, landing: @trial.pieces[index].place, after: @trial }
}

// If the piece is a waiting box, plays on until it has stopped waiting. Returns true if it sprang.
fn Preview.wait_for_spring(edit self, index: Int) -> Bool {
  proved require @is_current(index)
  claim identical(@start, old @start) and @is_current(index)
  claim every tick in old @ticks..@ticks { is_waiting(later(@start, tick), index) }
  claim if result {
    @trial.pieces[index].sprang_from is not none
  } else {
    identical(@trial.pieces[index].place, old @trial.pieces[index].place)
      and (@ticks == longest_flight or not is_waiting(@trial, index))
  }

  while @ticks < longest_flight and @trial.is_waiting(@trial.pieces[index]) {
    @step()
    if @trial.pieces[index].place is :flying(_) { return true }
  }

  false
}

// Plays on until all has come to rest, or the time is up.
fn Preview.finish(edit self) {
  claim identical(@start, old @start) and @is_final()

  while @ticks < longest_flight and @fates.any(place => place is none) { @step() }
  prove every index in 0..@fates.size {
    identical(fate(@start, index, longest_flight), fate(@start, index, @ticks))
  } by {
    fate_is_final(@start, index, @ticks, longest_flight)
  }

  proof calm_is_final(@start, @ticks, longest_flight)
}

// Whether it shows all that the whole twenty seconds would.
spec fn Preview.is_final(self) -> Bool {
  is_hit(@trial) == is_hit(later(@start, longest_flight))
    and every index, place in @fates { identical(place, fate(@start, index, longest_flight)) }
}

fn Preview.has_landed_aboard(self, index: Int) -> Bool {
  @fates[index] is some(:basket(_) | :rope(_) | :held)
}

// This is none for a piece that's in the air, or is waiting to spring.
fn resting_place(trial: Trial, piece: Piece) -> Place? {
  if piece.place is :flying(_) or trial.is_waiting(piece) { none } else { piece.place }
}

fn position(trial: Trial, index: Int) -> Vector? {
  if trial.pieces.get(index)?.place is some(:flying(flight)) { flight.position } else { none }
}

// The trial some ticks on, if nothing is thrown meanwhile. A tick that panicked would stop it.
spec fn later(trial: Trial, ticks: Int) -> Trial {
  if ticks <= 0 { return trial }
  before = later(trial, ticks - 1)
  stepped(before) else before
}

// Whether a piece is a box in a basket that hasn't sprung, in a trial that hasn't ended.
spec fn is_waiting(trial: Trial, index: Int) -> Bool {
  trial.outcome is none
    and trial.pieces.get(index) is some(piece)
    and piece.kind is :jack_in_the_box
    and piece.place is :basket(_)
    and piece.sprang_from is none
}

// For every warning, a box that's waiting to spring counts as in the air.
spec fn is_in_air(trial: Trial, index: Int) -> Bool {
  trial.pieces.get(index)?.place is some(:flying(_)) or is_waiting(trial, index)
}

// Where a piece first stops being in the air, or none if that takes more than this many ticks.
spec fn fate(trial: Trial, index: Int, ticks: Int) -> Place? {
  if ticks > 0 and fate(trial, index, ticks - 1) is some(place) { return place }
  then = later(trial, ticks)
  if is_in_air(then, index) { none } else { then.pieces.get(index)?.place }
}

spec fn is_hit(trial: Trial) -> Bool { trial.outcome is some(:bonked(_)) }

spec fn lands_aboard(trial: Trial, index: Int) -> Bool {
  is_in_air(trial, index)
    and fate(trial, index, longest_flight) is some(:basket(_) | :rope(_) | :held)
}

// Whether a piece in the air would land aboard without a throw, and won't with it.
spec fn is_spoiled(now: Trial, launched: Trial, index: Int) -> Bool {
  lands_aboard(now, index) and not lands_aboard(launched, index)
}

// Whether the heaviest piece that's spoiled, or the first of those in a tie, is of this kind.
spec fn is_worst_loss(now: Trial, launched: Trial, kind: Kind) -> Bool {
  any worst, named in now.pieces {
    named.kind == kind and is_spoiled(now, launched, worst) and every other, piece in now.pieces {
      not is_spoiled(now, launched, other)
        or piece.kilograms() < named.kilograms()
        or (piece.kilograms() == named.kilograms() and other >= worst)
    }
  }
}

proof fn fate_is_final(trial: Trial, index: Int, from: Int, to: Int) {
  require 0 <= from <= to
  claim if fate(trial, index, from) is not none {
    identical(fate(trial, index, to), fate(trial, index, from))
  }

  if from < to { fate_is_final(trial, index, from, to - 1) }
}

// A thrown piece with no hook that has come to rest aboard stays in its basket, or melts there.
proof fn stays_aboard(trial: Trial, index: Int, ticks: Int) {
  require ticks >= 0 and trial.pieces.get(index)?.place is some(:flying(_))

  spec kind = trial.pieces[index].kind
  spec then = later(trial, ticks)
  claim then.pieces.size == trial.pieces.size and then.pieces[index].kind == kind
  claim if kind is not :kettle | :magnet | :goose {
    match fate(trial, index, ticks) {
      none => is_in_air(then, index)
      some(:lost) => true
      else => then.pieces[index].place is :basket(_) | :melted and not is_in_air(then, index)
    }
  }

  if ticks > 0 { stays_aboard(trial, index, ticks - 1) }
}

spec fn is_calm(trial: Trial) -> Bool {
  trial.outcome is not none or every index in 0..trial.pieces.size { not is_in_air(trial, index) }
}

// Once the trial has ended or the air is empty, nothing more can hit him.
proof fn calm_is_final(trial: Trial, from: Int, to: Int) {
  require 0 <= from <= to
  claim if is_calm(later(trial, from)) {
    is_calm(later(trial, to)) and is_hit(later(trial, to)) == is_hit(later(trial, from))
  }

  if from < to { calm_is_final(trial, from, to - 1) }
}

fn thrown(take trial: Trial, index: Int, target: Vector) -> Trial {
  trial.throw(index, target)
  trial
}

// To a proof, this is none if the tick panics.
fn stepped(take trial: Trial) -> Trial? {
  trial.step()
  trial
}
