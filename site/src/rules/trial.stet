// One attempt at a crossing, from the peg to its outcome.
import ./equipment { Flight, Kind, Piece, Place, Side, opposite }
import ./flight { Contact, Obstacle, Surroundings }
import ./rig { Rig, Rope, spot_at }
import ./sheet
import ./unicycle { Unicycle, gentle_speed, peg }
import ./vector { Vector }
import ./weather { Weather, cycle_ticks }
import ./weight

// How long he waits at the peg with empty hands before he admits defeat.
const patience_ticks = 3 * sheet.ticks_per_second

// How long ice takes to lose a kilogram.
const melting_ticks = sheet.ticks_per_second / 2

// How near a hanging piece has to be for him to scoop it up, in thousandths of the rope.
const reach = 12

// `level` is the height at which the baskets start.
pub data Setup {
  pieces: List<Piece>,
  level: F64 = 490.0,
  weather: Weather = Weather {},
  obstacles: List<Obstacle> = [],
}

// Speeds are in centimeters a second.
pub type Outcome =
  | arrived(speed: Int)
  | crashed(speed: Int)
  | rolled_back
  | bonked(Kind)
  | burst
  | stranded

// Something to see or hear.
pub type Happening = threw | met(Contact) | scooped | sprang | ended(Outcome)
pub data Event { happening: Happening, position: Vector }

pub type Trial {
  pub readonly weather: Weather,
  pub readonly obstacles: List<Obstacle>,
  pub readonly pieces: List<Piece>,
  pub readonly rig: Rig,
  pub readonly unicycle: Unicycle = Unicycle {},
  pub readonly tick: Int = 0,
  pub readonly outcome: Outcome? = none,

  // The tick of the first throw, from which any ice melts.
  pub readonly first_throw: Int? = none,

  // These two are only for the advice. `last_kick` is the tick of the latest throw that kicked him
  // backward, leaving out any that he made when he was already too fast for the peg.
  pub readonly last_kick: Int? = none,
  pub readonly has_had_weight_behind: Bool = false,
  idle_ticks: Int = 0,

  // The wheel each time that the weather has come round since he last had anything to throw.
  rounds: List<Unicycle> = [],
  events: List<Event> = [],
}
  claim if @outcome is some(outcome) { is_fair(outcome, @unicycle) }

// He arrives or crashes only at the far basket, and which it is depends on his real speed. He only
// rolls back over the peg if he's too fast for it.
spec fn is_fair(outcome: Outcome, wheel: Unicycle) -> Bool {
  match outcome {
    :arrived(speed) =>
      wheel.along >= 1.0 and speed == wheel.centimeters_per_second() and speed <= 120
    :crashed(speed) =>
      wheel.along >= 1.0 and speed == wheel.centimeters_per_second() and speed > 120
    :rolled_back => wheel.along <= 0.25 and wheel.centimeters_per_second() > 120
    else => true
  }
}

pub fn Trial.new(setup: Setup) -> Trial {
  // He starts at rest against the peg, with just the objects supplied.
  claim identical(result.pieces, setup.pieces) and result.outcome is none
  claim result.first_throw is none and result.last_kick is none and not result.has_had_weight_behind
  claim result.unicycle == Unicycle { along: 0.25, speed: 0.0 }

  Trial {
    weather: setup.weather,
    obstacles: setup.obstacles,
    pieces: setup.pieces,
    rig: Rig(setup.level, setup.pieces, spot_at(peg), setup.weather),
  }
}

pub fn Trial.has_fallen(self) -> Bool { @outcome is some(outcome) and outcome is not :arrived(_) }

fn Trial.rider(self) -> F64? {
  if @has_fallen() { none } else { @unicycle.along }
}

pub fn Trial.rope(self) -> Rope {
  claim if @outcome is none { identical(result, @rig.rope(@pieces, @unicycle.along)) }

  @rig.rope(@pieces, @rider())
}

pub fn Trial.seconds(self) -> F64 { F64(@tick) * sheet.tick_seconds }

// What a balloon bears, to the nearest kilogram. A half goes to the far side, so that the two
// figures add up to the whole.
pub fn Trial.kilograms_on(self, side: Side) -> Int {
  spec is_aboard = @outcome is none | some(:arrived(_))
  spec rider = if is_aboard { some(spot_at(@unicycle.along)) } else { none }
  claim (1000 * result - weight.load(@pieces, rider, side)).abs() <= 500

  (weight.load(@pieces, @rider().map(spot_at), side) + (if side == :far { 500 } else { 499 }))
    / 1000
}

// Where the tire touches the rope.
pub fn Trial.foot(self) -> Vector { @rope().point(@unicycle.along) }
pub fn Trial.hands(self) -> Vector { @foot() + Vector(22.0, -76.0) }

pub fn Trial.can_throw(self, index: Int) -> Bool {
  claim result == (@outcome is none and @pieces.get(index)?.place is some(:held))

  @outcome is none and 0 <= index < @pieces.size and @pieces[index].place is :held
}

// Lobs a piece at `target`. This does nothing unless he's riding, and has that piece in his arms.
pub fn Trial.throw(edit self, index: Int, target: Vector) {
  claim if not old @can_throw(index) { identical(self, old self) }

  // That piece leaves his hands, and no other moves.
  claim @pieces.size == old @pieces.size
  claim if old @can_throw(index) {
    identical(@pieces[index], Piece { ..old @pieces[index], place: @pieces[index].place })
      and @pieces[index].place is :flying(lobbed)
      and identical(lobbed.position, old @hands())
  }

  claim every other, piece in old @pieces { other == index or identical(@pieces[other], piece) }

  // He gets the whole kick of that very throw, and the rest of the world is as it was.
  claim if old @can_throw(index) and @pieces[index].place is :flying(lobbed) {
    kilograms = @pieces[index].kilograms()
    kick = unicycle.kick(lobbed.velocity.x, kilograms, weight.rolling_kilograms(@pieces))
    identical(@unicycle, Unicycle { ..old @unicycle, speed: old @unicycle.speed + kick })
  }

  claim if old @can_throw(index) { @first_throw == (old @first_throw else @tick) }

  // A backward kick is noted, unless he was already rolling back at over 1.20 m/s.
  spec was_too_fast = old @unicycle.speed < 0.0 and (old @unicycle).centimeters_per_second() > 120
  claim if @unicycle.speed < old @unicycle.speed and not was_too_fast {
    @last_kick == @tick
  } else {
    @last_kick == old @last_kick
  }

  claim identical(self, Trial {
    ..old self,
    pieces: @pieces,
    unicycle: @unicycle,
    first_throw: @first_throw,
    last_kick: @last_kick,
    events: @events,
  })

  if not @can_throw(index) { return }
  if @first_throw is none { @first_throw = @tick }
  position = @hands()
  velocity = flight.lob(position, target)
  @pieces[index].place = :flying(Flight { position, velocity })
  before = copy @unicycle
  @unicycle.speed += unicycle.kick(
    velocity.x,
    @pieces[index].kilograms(),
    weight.rolling_kilograms(@pieces),
  )
  if @unicycle.speed < before.speed and not before.is_too_fast_for_peg() { @last_kick = @tick }
  @events.push(Event { happening: :threw, position })
}

// Moves everything on by one tick.
pub fn Trial.step(edit self) {
  // An outcome is final.
  claim if old @outcome is some(outcome) { @outcome == outcome }

  // Pieces keep their number and kind. A lost one stays lost, and only a box leaves a basket, once.
  claim are_kept(old @pieces, @pieces, @has_fallen())

  // Only ice changes weight. It loses a kilogram each half second from the first throw to the end.
  spec is_thaw =
    old @outcome is none and old @first_throw is some(start) and (old @tick + 1 - start) % 90 == 0
  claim @tick == old @tick + 1 and @first_throw == old @first_throw
  claim every index, before in old @pieces {
    loss = if is_thaw and before.kind is :ice and before.kilograms() > 0 { 1 } else { 0 }
    @pieces[index].kilograms() == before.kilograms() - loss
  }

  // A box's countdown runs from its landing, and it springs when that's over, unless the trial is.
  claim every index, before in old @pieces {
    if is_unsprung(before) {
      is_over = old @outcome is not none or @outcome is some(:bonked(_))
      identical(@pieces[index], if is_over { before } else { unwound(before, @rig) })
    } else {
      @pieces[index].countdown == before.countdown
        or (before.place is :flying(_)
          and is_unsprung(@pieces[index])
          and @pieces[index].countdown == before.countdown - 1)
    }
  }

  claim every index, before in old @pieces {
    before.countdown <= 0 or @pieces[index].sprang_from == before.sprang_from
  }

  // Only something in the air can hit him.
  claim if old @outcome is none and @outcome is some(:bonked(_)) {
    any piece in old @pieces { piece.place is :flying(_) }
  }

  // While he rides, the balloons float by his weight and every piece's, wherever it rests.
  claim if @outcome is none {
    rig.has_floated(old @rig, @rig, old @pieces, spot_at(old @unicycle.along))
  }

  // He never rides on or arrives with either balloon on the spikes, and only such a balloon bursts.
  claim if old @outcome is none { is_spiked_fairly(self) }

  // He has no brakes, even as he arrives. Unless he scoops something up, he just rolls on the rope
  // as all its weights have dented it. Only the peg stops him, and only from a gentle speed.
  claim if old @outcome is none
      and @outcome is none | some(:arrived(_))
      and not has_gained(old @pieces, @pieces) {
    is_unbraked(old @unicycle, @unicycle, @rig.rope(@pieces, old @unicycle.along))
  }

  // Reaching the far basket ends the trial.
  claim if @unicycle.along >= 1.0 { @outcome is not none }

  // He's stranded just when he has nothing to wait for, and has waited long enough.
  claim if old @outcome is none and @outcome is none | some(:stranded) {
    has_waited(old @idle_ticks, old @rounds, self)
  }

  // Only a throw kicks him.
  claim @last_kick == old @last_kick

  // Weight has been behind him just when some has lain in the near basket, or hung behind him.
  claim @has_had_weight_behind
    == (old @has_had_weight_behind or any piece in old @pieces {
      piece.place is :basket(:near)
        or (piece.place is :rope(spot) and spot < spot_at(old @unicycle.along))
    })

  if @pieces.any(piece => @is_behind(piece)) { @has_had_weight_behind = true }
  @tick += 1
  @rig.step(@pieces, @rider().map(spot_at), @weather, @tick)
  @melt()
  @fly_all()
  if @outcome is not none {
    @rig.wind_down()
    return
  }

  @count_down()
  spec ready = self
  prove are_kept(old @pieces, @pieces, false)
  @ride()
  prove has_gained(old @pieces, @pieces) or not has_gained(ready.pieces, @pieces)
}

fn Trial.is_behind(self, piece: Piece) -> Bool {
  match piece.place {
    :basket(side) => side is :near
    :rope(spot) => spot < spot_at(@unicycle.along)
    :held | :flying(_) | :lost | :melted => false
  }
}

// The professor's part of a tick, once the balloons and the equipment have had theirs.
fn Trial.ride(edit self) {
  proved require @outcome is none
  claim have_moved(old @pieces, @pieces, @has_fallen())
  claim every index, piece in old @pieces {
    piece.place is :held | :rope(_) or identical(@pieces[index], piece)
  }

  claim @tick == old @tick and @first_throw == old @first_throw
  claim identical(@rig.heights(), (old @rig).heights())
  claim every side: Side { identical(@rig.balloon(side), (old @rig).balloon(side)) }
  claim @outcome is not some(:bonked(_)) and (not (@unicycle.along >= 1.0) or @outcome is not none)
  claim is_spiked_fairly(self)
  claim if @outcome is none | some(:arrived(_)) and not has_gained(old @pieces, @pieces) {
    is_unbraked(old @unicycle, @unicycle, @rig.rope(@pieces, old @unicycle.along))
  }

  claim if @outcome is none | some(:stranded) { has_waited(old @idle_ticks, old @rounds, self) }

  @rig.prick()
  @unicycle.roll(@rope())
  spec moved = self
  for index in 0..@pieces.size {
    invariant have_moved(old @pieces, @pieces, false)
    invariant every other, piece in old @pieces {
      piece.place is :rope(_) or identical(@pieces[other], piece)
    }

    invariant identical(self, moved) or has_gained(old @pieces, @pieces)

    @scoop(index)
  }

  @unicycle.meet_peg()
  is_stranded = @wait()
  if @verdict(is_stranded) is some(outcome) { @finish(outcome) }
}

spec fn is_spiked_fairly(now: Trial) -> Bool {
  match now.outcome {
    some(:burst) => now.rig.burst is some(side) and now.rig.is_on_spikes(side)
    some(:bonked(_)) => true
    else => not now.rig.is_on_spikes(:near) and not now.rig.is_on_spikes(:far)
  }
}

spec fn is_unbraked(before: Unicycle, after: Unicycle, rope: Rope) -> Bool {
  wheel = rolled(before, rope)
  if wheel.along <= 0.25 {
    wheel.centimeters_per_second() <= 120 and identical(after, Unicycle { ..wheel, speed: 0.0 })
  } else {
    identical(after, wheel)
  }
}

// He's stranded only with nothing held or in the air, no ice aboard and no box waiting. That's
// after three unbroken seconds at the peg, or when the weather comes round and finds him just as it
// did before. `idle_ticks` and `rounds` are as they were a tick ago.
spec fn has_waited(idle_ticks: Int, rounds: [Unicycle], now: Trial) -> Bool {
  has_nothing = every piece in now.pieces {
    piece.place is :lost | :melted
      or (piece.place is :basket(_) | :rope(_)
        and piece.kind is not :ice
        and not is_unsprung(piece))
  }

  waited = if now.unicycle.along <= 0.25 and has_nothing { idle_ticks + 1 } else { 0 }
  is_new_round = now.tick % (12 * 180) == 0
  is_in_rut = has_nothing and is_new_round and any wheel in rounds { wheel.is_like(now.unicycle) }
  noted: [Unicycle] = if is_new_round and not is_in_rut { [now.unicycle] } else { [] }
  now.idle_ticks == waited
    and (now.outcome is some(:stranded)) == (waited >= 3 * 180 or is_in_rut)
    and if has_nothing { identical(now.rounds, rounds + noted) } else { now.rounds.is_empty() }
}

spec fn is_unsprung(piece: Piece) -> Bool {
  piece.kind is :jack_in_the_box and piece.place is :basket(_) and piece.sprang_from is none
}

fn rolled(take wheel: Unicycle, rope: Rope) -> Unicycle {
  wheel.roll(rope)
  wheel
}

// Whether he holds something that he didn't before.
spec fn has_gained(before: [Piece], after: [Piece]) -> Bool {
  any index in 0..min(before.size, after.size) {
    before[index].place is not :held and after[index].place is :held
  }
}

spec fn are_kept(before: [Piece], after: [Piece], has_fallen: Bool) -> Bool {
  after.size == before.size
    and every index, piece in before { may_become(piece, after[index], has_fallen) }
}

// What one tick can do to a piece. Ice that's aboard may melt away, and a box may spring if it
// hasn't before. Anything else has only moved.
spec fn may_become(before: Piece, after: Piece, has_fallen: Bool) -> Bool {
  has_melted =
    before.kind is :ice and after.place is :melted and before.place is not :flying(_) | :lost
  has_sprung = before.kind is :jack_in_the_box
    and before.sprang_from is none
    and after.sprang_from is not none
    and before.place is :basket(_) | :flying(_)
    and after.place is :flying(_)
  after.kind == before.kind
    and (has_sprung or after.sprang_from == before.sprang_from)
    and (has_melted or has_sprung or may_move(before, after, has_fallen))
}

// Whether nothing about the pieces has changed but their places.
spec fn have_moved(before: [Piece], after: [Piece], has_fallen: Bool) -> Bool {
  after.size == before.size and every index, piece in before {
    may_move(piece, after[index], has_fallen)
      and after[index].kind == piece.kind
      and after[index].kilograms_melted == piece.kilograms_melted
      and after[index].countdown == piece.countdown
      and after[index].sprang_from == piece.sprang_from
  }
}

// He drops nothing unless he falls, a hanging piece stays put until he has it, and only three kinds
// of thing can catch on the rope.
spec fn may_move(before: Piece, after: Piece, has_fallen: Bool) -> Bool {
  has_stayed = identical(after.place, before.place)
  is_his = after.place is :held or has_fallen
  match before.place {
    :basket(_) | :lost | :melted => has_stayed
    :held => is_his
    :rope(_) => has_stayed or is_his
    :flying(_) =>
      after.place is :flying(_) | :basket(_) | :lost or after.kind is :kettle | :magnet | :goose
  }
}

// A waiting box, one tick on. It springs from the middle of its rim at the middle of the other.
spec fn unwound(box: Piece, rig: Rig) -> Piece {
  if box.countdown > 0 { return Piece { ..box, countdown: box.countdown - 1 } }
  (side, other) = if box.place is :basket(:near) {
    (Side.near, Side.far)
  } else {
    (Side.far, Side.near)
  }

  position = rig.balloon(side).rim
  velocity = flight.lob(position, rig.balloon(other).rim)
  Piece { ..box, place: :flying(Flight { position, velocity, is_spring: true }), sprang_from: side }
}

// Hands over all that has happened since the last call.
pub fn Trial.take_events(edit self) -> List<Event> {
  // The page calls this between ticks, and a forecast doesn't, so it mustn't move anything.
  claim identical(self, Trial { ..old self, events: [] }) and identical(result, old @events)

  replace(edit @events, [])
}

pub fn Trial.is_melting(self) -> Bool { @first_throw is not none and @outcome is none }

fn Trial.melt(edit self) {
  spec is_thaw =
    old @outcome is none and old @first_throw is some(start) and (old @tick - start) % 90 == 0
  claim identical(self, Trial { ..old self, pieces: @pieces }) and @pieces.size == old @pieces.size
  claim every index, piece in old @pieces {
    identical(@pieces[index], if is_thaw and piece.can_melt() { piece.thawed() } else { piece })
  }

  start = @first_throw else return
  if @outcome is not none or (@tick - start) % melting_ticks != 0 { return }
  for index in 0..@pieces.size {
    if @pieces[index].can_melt() { @pieces[index] = @pieces[index].thawed() }
  }
}

// Whether a piece is a box that will spring, unless the trial ends first.
pub fn Trial.is_waiting(self, piece: Piece) -> Bool { @outcome is none and piece.is_wound() }

fn Trial.count_down(edit self) {
  claim identical(self, Trial { ..old self, pieces: @pieces, events: @events })
  claim @pieces.size == old @pieces.size and every index, piece in old @pieces {
    identical(@pieces[index], if piece.is_wound() { unwound(piece, @rig) } else { piece })
  }

  for index in 0..@pieces.size {
    if not @pieces[index].is_wound() { continue }
    if @pieces[index].countdown > 0 { @pieces[index].countdown -= 1 } else { @spring(index) }
  }
}

fn Trial.spring(edit self, index: Int) {
  :basket(side) = @pieces[index].place else return
  position = @rig.balloon(side).rim
  velocity = flight.lob(position, @rig.balloon(opposite(side)).rim)
  @pieces[index].place = :flying(Flight { position, velocity, is_spring: true })
  @pieces[index].sprang_from = side
  @events.push(Event { happening: :sprang, position })
}

fn Trial.surroundings(self) -> Surroundings {
  rope = @rope()
  Surroundings {
    near: @rig.balloon(:near),
    far: @rig.balloon(:far),
    head: if @outcome is none { rope.point(@unicycle.along) + Vector(-6.0, -100.0) } else { none },
    rope,
    obstacles: @obstacles,
  }
}

// An aiming arc takes hundreds of ticks for each frame, so the pieces share their surroundings
// until one of them meets something.
fn Trial.fly_all(edit self) {
  claim have_moved(old @pieces, @pieces, @has_fallen())
  claim @outcome == old @outcome or (old @outcome is none and @outcome is some(:bonked(_)))
  claim @outcome == old @outcome or any piece in old @pieces { piece.place is :flying(_) }

  if not @pieces.any(piece => piece.place is :flying(_)) { return }
  var around = @surroundings()
  for index in 0..@pieces.size {
    if @fly(index, around) { around = @surroundings() }
  }
}

// Returns true if the piece has met something.
fn Trial.fly(edit self, index: Int, around: Surroundings) -> Bool {
  claim have_moved(old @pieces, @pieces, @has_fallen())
  claim @outcome == old @outcome or (old @outcome is none and @outcome is some(:bonked(_)))

  // A basket takes the momentum of what lands in it, and nothing else in the air moves the rig.
  claim if old @pieces[index].place is :flying(falling) and @pieces[index].place is :basket(side) {
    air = @weather.air(@tick, falling.position)
    velocity = flown(falling, @pieces[index].kind, air, around).velocity
    identical(@rig, jolted(old @rig, side, velocity * F64(@pieces[index].kilograms())))
  } else {
    identical(@rig, old @rig)
  }

  (kind, kilograms) = (@pieces[index].kind, @pieces[index].kilograms())
  :flying(before) = @pieces[index].place else return false
  var moved = copy before
  flight.glide(edit moved, kind, @weather.air(@tick, before.position))
  contact = flight.collide(edit moved, kind, around)
  flight.tumble(edit moved, kilograms)
  @pieces[index].place = place_after(moved, contact)

  met = contact else return false
  @events.push(Event { happening: :met(met), position: moved.position })
  if met is :basket(side) { @rig.jolt(side, moved.velocity * F64(kilograms)) }
  if met is :head { @finish(:bonked(kind)) }
  true
}

fn flown(take moving: Flight, kind: Kind, air: Vector, around: Surroundings) -> Flight {
  flight.glide(edit moving, kind, air)
  _ = flight.collide(edit moving, kind, around)
  moving
}

fn jolted(take contraption: Rig, side: Side, momentum: Vector) -> Rig {
  contraption.jolt(side, momentum)
  contraption
}

fn place_after(moved: Flight, contact: Contact?) -> Place {
  match contact {
    some(:basket(side)) => :basket(side)
    some(:rope(spot)) => :rope(spot)
    some(:blot | :edge) => :lost
    some(:bounce | :head) | none => :flying(moved)
  }
}

// He picks up whatever hangs in his way, and shares his momentum with it.
fn Trial.scoop(edit self, index: Int) {
  proved require @outcome is none

  // He has no brakes, so his speed falls only by the ratio of the old rolling weight to the new.
  spec carried = weight.rolling_kilograms(old @pieces)
  claim if has_gained(old @pieces, @pieces) {
    share = F64(carried) / F64(carried + @pieces[index].kilograms())
    identical(@unicycle, Unicycle { ..old @unicycle, speed: old @unicycle.speed * share })
  } else {
    identical(self, old self)
  }

  claim have_moved(old @pieces, @pieces, false)

  :rope(spot) = @pieces[index].place else return
  if (spot - spot_at(@unicycle.along)).abs() > reach { return }
  before = weight.rolling_kilograms(@pieces)
  @pieces[index].place = :held
  @unicycle.speed *= F64(before) / F64(weight.rolling_kilograms(@pieces))
  @events.push(Event { happening: :scooped, position: @foot() })
}

fn Trial.verdict(self, is_stranded: Bool) -> Outcome? {
  claim result is not some(:bonked(_))
  claim (result is some(:burst)) == (@rig.burst is not none)
  claim if result is none | some(:stranded) { (result is none) != is_stranded }
  claim if result is none | some(:arrived(_)) and @unicycle.along <= 0.25 {
    @unicycle.centimeters_per_second() <= 120
  }

  speed = @unicycle.centimeters_per_second()
  if @rig.burst is not none { return Outcome.burst }
  if @unicycle.along >= 1.0 {
    return if speed <= gentle_speed { Outcome.arrived(speed) } else { Outcome.crashed(speed) }
  }

  if @unicycle.along <= peg and speed > gentle_speed { return Outcome.rolled_back }
  if is_stranded { return Outcome.stranded }
  none
}

// Returns true once he has nothing to throw, and more waiting would get him nowhere. On a way
// that's almost level he can rock or rest just off the peg, and since the weather repeats, he
// always would.
fn Trial.wait(edit self) -> Bool {
  if @pieces.any(may_yet_help) {
    @idle_ticks = 0
    @rounds.clear()
    return false
  }

  @idle_ticks = if @unicycle.along <= peg { @idle_ticks + 1 } else { 0 }
  if @tick % cycle_ticks == 0 {
    if @rounds.any(wheel => wheel.is_like(@unicycle)) { return true }
    @rounds.push(@unicycle)
  }

  @idle_ticks >= patience_ticks
}

// Whether he can throw a piece, or it will shift the balance by itself.
fn may_yet_help(piece: Piece) -> Bool {
  match piece.place {
    :held | :flying(_) => true
    :basket(_) | :rope(_) => piece.kind is :ice or piece.is_wound()
    :lost | :melted => false
  }
}

fn Trial.finish(edit self, outcome: Outcome) {
  proved require is_fair(outcome, @unicycle)
  claim @outcome == (old @outcome else outcome)
  claim identical(self, Trial { ..old self, outcome: @outcome, pieces: @pieces, events: @events })
  claim if not @has_fallen() or every piece in old @pieces { piece.place is not :held } {
    identical(@pieces, old @pieces)
  }

  claim have_moved(old @pieces, @pieces, @has_fallen())
  claim every index, piece in old @pieces {
    piece.place is :held or identical(@pieces[index], piece)
  }

  if @outcome is not none { return }
  position = @hands()
  @events.push(Event { happening: :ended(outcome), position: @foot() })
  @outcome = outcome
  if not @has_fallen() { return }

  // The stack scatters as he falls.
  for index in 0..@pieces.size {
    velocity = Vector(@unicycle.speed + 110.0 * F64(index % 3 - 1), -200.0 - 40.0 * F64(index))
    if @pieces[index].place is :held {
      @pieces[index].place = :flying(Flight { position, velocity })
    }
  }
}
