// One attempt at a crossing, from the peg to its outcome. This file has the state and the order of
// a tick. Each subject is a part in trial/, with the functions that its claims use beside it.
import ./equipment { Flight, Kind, Piece, Place, Side, opposite }
import ./flight { Contact, Obstacle, Surroundings }
import ./rig { Rig, Rope, spot_at }
import ./sheet
import ./unicycle { Unicycle, peg }
import ./vector { Vector }
import ./weather { Weather, cycle_ticks }
import ./weight

part trial/blame, trial/box, trial/conservation, trial/flying, trial/judging, trial/melting
part trial/pickups, trial/riding, trial/stranding, trial/throwing

// `level` is the height at which the baskets start.
pub data Setup {
  pieces: List<Piece>,
  level: F64 = 490.0,
  weather: Weather = Weather {},
  obstacles: List<Obstacle> = [],
}

// Speeds are in centimeters a second.
pub type Outcome =
  | arrived(speed: Int)
  | crashed(speed: Int)
  | rolled_back
  | bonked(Kind)
  | burst
  | stranded

// Something to see or hear.
pub type Happening = threw | met(Contact) | scooped | sprang | ended(Outcome)
pub data Event { happening: Happening, position: Vector }

pub type Trial {
  pub readonly weather: Weather,
  pub readonly obstacles: List<Obstacle>,
  pub readonly pieces: List<Piece>,
  pub readonly rig: Rig,
  pub readonly unicycle: Unicycle = Unicycle {},
  pub readonly tick: Int = 0,
  pub readonly outcome: Outcome? = none,

  // The tick of the first throw, from which any ice melts.
  pub readonly first_throw: Int? = none,

  // These two are only for the advice, and trial/blame.stet keeps them.
  pub readonly last_kick: Int? = none,
  pub readonly has_had_weight_behind: Bool = false,

  // Since he last had anything to throw or to wait for, these have how long he has been at the peg
  // without a break, and the wheel each time that the weather has come round.
  idle_ticks: Int = 0,
  rounds: List<Unicycle> = [],

  // What has happened since the page last took these.
  events: List<Event> = [],
}
  claim if @outcome is some(outcome) { is_fair(outcome, @unicycle) }

pub fn Trial.new(setup: Setup) -> Trial {
  // He starts at rest against the peg, with just the objects supplied.
  claim identical(result.pieces, setup.pieces) and result.outcome is none
  claim result.first_throw is none and result.last_kick is none and not result.has_had_weight_behind
  claim result.unicycle == Unicycle { along: 0.25, speed: 0.0 }

  Trial {
    weather: setup.weather,
    obstacles: setup.obstacles,
    pieces: setup.pieces,
    rig: Rig(setup.level, setup.pieces, spot_at(peg), setup.weather),
  }
}

pub fn Trial.has_fallen(self) -> Bool { @outcome is some(outcome) and outcome is not :arrived(_) }

fn Trial.rider(self) -> F64? {
  if @has_fallen() { none } else { @unicycle.along }
}

pub fn Trial.rope(self) -> Rope {
  claim if @outcome is none { identical(result, @rig.rope(@pieces, @unicycle.along)) }

  @rig.rope(@pieces, @rider())
}

pub fn Trial.seconds(self) -> F64 { F64(@tick) * sheet.tick_seconds }

// What a balloon bears, to the nearest kilogram. A half goes to the far side, so that the two
// figures add up to the whole.
pub fn Trial.kilograms_on(self, side: Side) -> Int {
  spec is_aboard = @outcome is none | some(:arrived(_))
  spec rider = if is_aboard { some(spot_at(@unicycle.along)) } else { none }
  claim (1000 * result - weight.load(@pieces, rider, side)).abs() <= 500

  (weight.load(@pieces, @rider().map(spot_at), side) + (if side == :far { 500 } else { 499 }))
    / 1000
}

// Where the tire touches the rope.
pub fn Trial.foot(self) -> Vector { @rope().point(@unicycle.along) }
pub fn Trial.hands(self) -> Vector { @foot() + Vector(22.0, -76.0) }

// Moves everything on by one tick. The part that a claim is about spells it out.
pub fn Trial.step(edit self) {
  claim @tick == old @tick + 1 and @first_throw == old @first_throw
  claim are_kept(old @pieces, @pieces, @has_fallen())
  claim floats_by_weight(old self, self)
  claim melts_on_time(old self, self)
  claim springs_on_time(old self, self)
  claim never_springs_early(old self, self)
  claim rolls_without_brakes(old self, self)

  // An outcome is final, and each has its cause.
  claim if old @outcome is some(outcome) { @outcome == outcome }
  claim if @unicycle.along >= 1.0 { @outcome is not none }
  claim if old @outcome is none { is_spiked_fairly(self) }
  claim is_hit_fairly(old self, self)
  claim is_stranded_fairly(old self, self)

  // The advice can rely on these. Only a throw kicks him.
  claim @last_kick == old @last_kick
  claim notices_weight_behind(old self, self)

  @note_weight_behind()
  @tick += 1
  @rig.step(@pieces, @rider().map(spot_at), @weather, @tick)
  @melt()
  @fly_all()
  if @outcome is not none {
    @rig.wind_down()
    return
  }

  @count_down()
  spec ready = self
  prove are_kept(old @pieces, @pieces, false)
  @ride()

  // Whatever he has picked up in his ride is something that he didn't hold when the tick began.
  prove has_gained(old @pieces, @pieces) or not has_gained(ready.pieces, @pieces)
}

// While he rides, the balloons float by his weight and every piece's, wherever it rests.
spec fn floats_by_weight(before: Trial, now: Trial) -> Bool {
  now.outcome is not none
    or rig.has_floated(before.rig, now.rig, before.pieces, spot_at(before.unicycle.along))
}

// Hands over all that has happened since the last call.
pub fn Trial.take_events(edit self) -> List<Event> {
  // The page calls this between ticks, and a forecast doesn't, so it mustn't move anything.
  claim identical(self, Trial { ..old self, events: [] }) and identical(result, old @events)

  replace(edit @events, [])
}
