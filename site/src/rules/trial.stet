// One attempt at a crossing, from the peg to its outcome. This file has the state and the order of
// a tick. Each subject is a part in trial/, with the functions that its claims use beside it.
import ./equipment { Flight, Kind, Piece, Place, Side, opposite }
import ./flight { Contact, Obstacle, Surroundings }
import ./rig { Rig, Rope, spot_at }
import ./sheet
import ./unicycle { Unicycle, gentle_speed, peg }
import ./vector { Vector }
import ./weather { Weather, cycle_ticks }
import ./weight

part trial/blame, trial/box, trial/conservation, trial/flying, trial/judging, trial/melting
part trial/pickups, trial/riding, trial/stranding, trial/throwing

// `level` is the height at which the baskets start.
pub data Setup {
  pieces: List<Piece>,
  level: F64 = 490.0,
  weather: Weather = Weather {},
  obstacles: List<Obstacle> = [],
}

// Speeds are in centimeters a second.
pub type Outcome =
  | arrived(speed: Int)
  | crashed(speed: Int)
  | rolled_back
  | bonked(Kind)
  | burst
  | stranded

// Something to see or hear.
pub type Happening = threw | met(Contact) | scooped | sprang | ended(Outcome)
pub data Event { happening: Happening, position: Vector }

pub type Trial {
  pub readonly weather: Weather,
  pub readonly obstacles: List<Obstacle>,
  pub readonly pieces: List<Piece>,
  pub readonly rig: Rig,
  pub readonly unicycle: Unicycle = Unicycle {},
  pub readonly tick: Int = 0,
  pub readonly outcome: Outcome? = none,

  // The tick of the first throw, from which any ice melts.
  pub readonly first_throw: Int? = none,

  // These two are only for the advice. `last_kick` is the tick of the latest throw that kicked him
  // backward, leaving out any that he made when he was already too fast for the peg.
  pub readonly last_kick: Int? = none,
  pub readonly has_had_weight_behind: Bool = false,
  idle_ticks: Int = 0,

  // The wheel each time that the weather has come round since he last had anything to throw.
  rounds: List<Unicycle> = [],
  events: List<Event> = [],
}
  claim if @outcome is some(outcome) { is_fair(outcome, @unicycle) }

pub fn Trial.new(setup: Setup) -> Trial {
  // He starts at rest against the peg, with just the objects supplied.
  claim identical(result.pieces, setup.pieces) and result.outcome is none
  claim result.first_throw is none and result.last_kick is none and not result.has_had_weight_behind
  claim result.unicycle == Unicycle { along: 0.25, speed: 0.0 }

  Trial {
    weather: setup.weather,
    obstacles: setup.obstacles,
    pieces: setup.pieces,
    rig: Rig(setup.level, setup.pieces, spot_at(peg), setup.weather),
  }
}

pub fn Trial.has_fallen(self) -> Bool { @outcome is some(outcome) and outcome is not :arrived(_) }

fn Trial.rider(self) -> F64? {
  if @has_fallen() { none } else { @unicycle.along }
}

pub fn Trial.rope(self) -> Rope {
  claim if @outcome is none { identical(result, @rig.rope(@pieces, @unicycle.along)) }

  @rig.rope(@pieces, @rider())
}

pub fn Trial.seconds(self) -> F64 { F64(@tick) * sheet.tick_seconds }

// What a balloon bears, to the nearest kilogram. A half goes to the far side, so that the two
// figures add up to the whole.
pub fn Trial.kilograms_on(self, side: Side) -> Int {
  spec is_aboard = @outcome is none | some(:arrived(_))
  spec rider = if is_aboard { some(spot_at(@unicycle.along)) } else { none }
  claim (1000 * result - weight.load(@pieces, rider, side)).abs() <= 500

  (weight.load(@pieces, @rider().map(spot_at), side) + (if side == :far { 500 } else { 499 }))
    / 1000
}

// Where the tire touches the rope.
pub fn Trial.foot(self) -> Vector { @rope().point(@unicycle.along) }
pub fn Trial.hands(self) -> Vector { @foot() + Vector(22.0, -76.0) }

// Moves everything on by one tick.
pub fn Trial.step(edit self) {
  // An outcome is final.
  claim if old @outcome is some(outcome) { @outcome == outcome }

  // Pieces keep their number and kind. A lost one stays lost, and only a box leaves a basket, once.
  claim are_kept(old @pieces, @pieces, @has_fallen())

  // Only ice changes weight. It loses a kilogram each half second from the first throw to the end.
  spec is_thaw =
    old @outcome is none and old @first_throw is some(start) and (old @tick + 1 - start) % 90 == 0
  claim @tick == old @tick + 1 and @first_throw == old @first_throw
  claim every index, before in old @pieces {
    loss = if is_thaw and before.kind is :ice and before.kilograms() > 0 { 1 } else { 0 }
    @pieces[index].kilograms() == before.kilograms() - loss
  }

  // A box's countdown runs from its landing, and it springs when that's over, unless the trial is.
  claim every index, before in old @pieces {
    if is_unsprung(before) {
      is_over = old @outcome is not none or @outcome is some(:bonked(_))
      identical(@pieces[index], if is_over { before } else { unwound(before, @rig) })
    } else {
      @pieces[index].countdown == before.countdown
        or (before.place is :flying(_)
          and is_unsprung(@pieces[index])
          and @pieces[index].countdown == before.countdown - 1)
    }
  }

  claim every index, before in old @pieces {
    before.countdown <= 0 or @pieces[index].sprang_from == before.sprang_from
  }

  // Only something in the air can hit him.
  claim if old @outcome is none and @outcome is some(:bonked(_)) {
    any piece in old @pieces { piece.place is :flying(_) }
  }

  // While he rides, the balloons float by his weight and every piece's, wherever it rests.
  claim if @outcome is none {
    rig.has_floated(old @rig, @rig, old @pieces, spot_at(old @unicycle.along))
  }

  // He never rides on or arrives with either balloon on the spikes, and only such a balloon bursts.
  claim if old @outcome is none { is_spiked_fairly(self) }

  // He has no brakes, even as he arrives. Unless he scoops something up, he just rolls on the rope
  // as all its weights have dented it. Only the peg stops him, and only from a gentle speed.
  claim if old @outcome is none
      and @outcome is none | some(:arrived(_))
      and not has_gained(old @pieces, @pieces) {
    is_unbraked(old @unicycle, @unicycle, @rig.rope(@pieces, old @unicycle.along))
  }

  // Reaching the far basket ends the trial.
  claim if @unicycle.along >= 1.0 { @outcome is not none }

  // He's stranded just when he has nothing to wait for, and has waited long enough.
  claim if old @outcome is none and @outcome is none | some(:stranded) {
    has_waited(old @idle_ticks, old @rounds, self)
  }

  // Only a throw kicks him.
  claim @last_kick == old @last_kick

  // Weight has been behind him just when some has lain in the near basket, or hung behind him.
  claim @has_had_weight_behind
    == (old @has_had_weight_behind or any piece in old @pieces {
      piece.place is :basket(:near)
        or (piece.place is :rope(spot) and spot < spot_at(old @unicycle.along))
    })

  if @pieces.any(piece => @is_behind(piece)) { @has_had_weight_behind = true }
  @tick += 1
  @rig.step(@pieces, @rider().map(spot_at), @weather, @tick)
  @melt()
  @fly_all()
  if @outcome is not none {
    @rig.wind_down()
    return
  }

  @count_down()
  spec ready = self
  prove are_kept(old @pieces, @pieces, false)
  @ride()
  prove has_gained(old @pieces, @pieces) or not has_gained(ready.pieces, @pieces)
}

// Hands over all that has happened since the last call.
pub fn Trial.take_events(edit self) -> List<Event> {
  // The page calls this between ticks, and a forecast doesn't, so it mustn't move anything.
  claim identical(self, Trial { ..old self, events: [] }) and identical(result, old @events)

  replace(edit @events, [])
}
