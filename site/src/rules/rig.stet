// The contraption: two balloons, their baskets, and the rope between them.
import ./equipment { Piece, Side, Spot }
import ./sheet { tick_seconds }
import ./vector { Vector }
import ./weather { Weather, wave }
import ./weight

pub const envelope_radius = 64.0
pub const basket_half_width = 52.0
pub const basket_depth = 54.0

// From the middle of an envelope to the middle of its basket's rim.
const hanger_length = 182.0

// How far the rope gives under each kilogram.
const stretch = 0.8

// A quantity that's drawn toward a target, and overshoots a little.
data Spring { value: F64, rate: F64 = 0.0 }

fn Spring.pull(edit self, target: F64, stiffness: F64, damping: F64) {
  @rate += ((target - @value) * stiffness - @rate * damping) * tick_seconds
  @value += @rate * tick_seconds
}

// The middles of an envelope and of its basket's rim, and how far the basket has swung, in radians.
pub data Balloon { envelope: Vector, rim: Vector, swing: F64 }

// `level` is the mean height of the two rims, and `tilt` is how far below that the far one is.
// `datum` is the level at which they would float with no load at all.
pub type Rig {
  datum: F64,
  level: Spring,
  tilt: Spring,
  near_swing: Spring,
  far_swing: Spring,
  near_drift: F64,
  far_drift: F64,
  pub readonly burst: Side? = none,
}

// The level, less the datum, and the tilt at which this load would settle.
fn settled(pieces: [Piece], rider: Spot?) -> (F64, F64) {
  near = F64(weight.depth(pieces, rider, :near)) / 1e6
  far = F64(weight.depth(pieces, rider, :far)) / 1e6
  ((near + far) / 2.0, (far - near) / 2.0)
}

fn drift(side: Side, tick: Int) -> F64 {
  16.0 * wave(tick, 1, phase: if side == :near { 0.0 } else { 1.3 })
}

// The angle at which the wind would hold a basket. Even still air stirs it a little.
fn lean(side: Side, weather: Weather, tick: Int) -> F64 {
  weather.wind(tick) / 1800.0 + 0.012 * wave(tick, if side == :near { 3 } else { 4 })
}

// The balloons are filled so that the starting load floats at `level`.
pub fn Rig.new(level: F64, pieces: [Piece], rider: Spot, weather: Weather) -> Rig {
  (sunk, tilt) = settled(pieces, rider)
  Rig {
    datum: level - sunk,
    level: Spring { value: level },
    tilt: Spring { value: tilt },
    near_swing: Spring { value: lean(:near, weather, 0) },
    far_swing: Spring { value: lean(:far, weather, 0) },
    near_drift: drift(:near, 0),
    far_drift: drift(:far, 0),
  }
}

// Whether one tick has drawn the level and the tilt toward the depths that this load gives the two
// balloons. The tilt's rate is left out, since a piece that lands in a basket jolts it.
pub spec fn has_floated(before: Rig, after: Rig, pieces: [Piece], rider: Spot?) -> Bool {
  near = F64(weight.depth(pieces, rider, :near)) / 1e6
  far = F64(weight.depth(pieces, rider, :far)) / 1e6
  level = pulled(before.level, before.datum + (near + far) / 2.0, 0.6, 1.4)
  tilt = pulled(before.tilt, (far - near) / 2.0, 7.0, 3.2)
  identical(after.heights(), (before.datum, level.value, level.rate, tilt.value))
}

pub spec fn Rig.heights(self) -> (F64, F64, F64, F64) {
  (@datum, @level.value, @level.rate, @tilt.value)
}

spec fn pulled(spring: Spring, target: F64, stiffness: F64, damping: F64) -> Spring {
  rate = spring.rate + ((target - spring.value) * stiffness - spring.rate * damping) * tick_seconds
  Spring { value: spring.value + rate * tick_seconds, rate }
}

pub fn Rig.step(edit self, pieces: [Piece], rider: Spot?, weather: Weather, tick: Int) {
  claim has_floated(old self, self, pieces, rider)

  (sunk, tilt) = settled(pieces, rider)
  @level.pull(@datum + sunk, 0.6, 1.4)
  @tilt.pull(tilt, 7.0, 3.2)
  @near_swing.pull(lean(:near, weather, tick), 7.0, 1.2)
  @far_swing.pull(lean(:far, weather, tick), 6.0, 1.2)
  @near_drift = drift(:near, tick)
  @far_drift = drift(:far, tick)
}

// An envelope has a radius of 64, and the spikes reach down to 74.
pub spec fn Rig.is_on_spikes(self, side: Side) -> Bool {
  @balloon(side).envelope.y - 64.0 - 74.0 < 0.0
}

// Bursts a balloon that has reached the spikes.
pub fn Rig.prick(edit self) {
  claim identical(self, Rig { ..old self, burst: @burst })
  claim match @burst {
    some(side) => @is_on_spikes(side)
    none => not @is_on_spikes(:near) and not @is_on_spikes(:far)
  }

  @burst = Side.all.first_where(side => @balloon(side).headroom() < 0.0)
}

// Once a trial has been judged, a burst balloon sinks, and a whole one just nudges the binding.
pub fn Rig.wind_down(edit self) {
  if @burst is some(side) {
    @level.rate += 260.0 * tick_seconds
    @tilt.rate += (if side == :near { -1300.0 } else { 1300.0 }) * tick_seconds
  }

  overlap = -min(@balloon(:near).headroom(), @balloon(:far).headroom())
  if overlap > 0.0 { @level = Spring { value: @level.value + overlap } }
}

// Something has landed in a basket, which dips and swings away from the blow.
pub fn Rig.jolt(edit self, side: Side, momentum: Vector) {
  edit swing = if side == :near { @near_swing } else { @far_swing }
  swing.rate += momentum.x / 90_000.0
  @tilt.rate += momentum.y / (if side == :near { -600.0 } else { 600.0 })
}

pub fn Rig.balloon(self, side: Side) -> Balloon {
  (x, y, swing) = match side {
    :near => (200.0 + @near_drift, @level.value - @tilt.value, @near_swing.value)
    :far => (1080.0 + @far_drift, @level.value + @tilt.value, @far_swing.value)
  }

  envelope = Vector(x, y - hanger_length)
  Balloon { envelope, rim: envelope + Vector(swing.sin(), swing.cos()) * hanger_length, swing }
}

// The room that's left between the top of the envelope and the spikes.
pub fn Balloon.headroom(self) -> F64 { @envelope.y - envelope_radius - sheet.spike_tips }

// A weight that rests on the rope. Here and below, `along` goes from 0 at the near basket to 1 at
// the far one.
pub data Dent { along: F64, kilograms: Int }

pub data Rope { from: Vector, to: Vector, dents: List<Dent> }

// The rope as it hangs with the professor at `rider`.
pub fn Rig.rope(self, pieces: [Piece], rider: F64?) -> Rope {
  // It's dented by him and all that he holds, by each hanging piece, and by nothing else.
  claim if rider is some(along) {
    identical(result.dents[0], Dent { along, kilograms: weight.rolling_kilograms(pieces) })
  }

  claim identical(result.dents[if rider is none { 0 } else { 1 }..], pieces.flat_map(dents_of))

  var dents = List<Dent>()
  if rider is some(along) {
    dents.push(Dent { along, kilograms: weight.rolling_kilograms(pieces) })
  }

  for piece in pieces {
    if piece.place is :rope(spot) {
      dents.push(Dent { along: F64(spot) / 1000.0, kilograms: piece.kilograms() })
    }
  }

  inward = Vector(basket_half_width, 0.0)
  Rope { from: @balloon(:near).rim + inward, to: @balloon(:far).rim - inward, dents }
}

spec fn dents_of(piece: Piece) -> [Dent] {
  :rope(spot) = piece.place else return []
  [Dent { along: F64(spot) / 1000.0, kilograms: piece.kilograms() }]
}

pub fn Rope.span(self) -> F64 { @to.x - @from.x }

// Each weight pulls a taut rope into a V, and the Vs add up.
pub fn Rope.point(self, along: F64) -> Vector {
  var point = @from + (@to - @from) * along
  for dent in @dents {
    point.y += stretch * F64(dent.kilograms) * min(along, dent.along)
      * (1.0 - max(along, dent.along))
  }

  point
}

// The slope that a wheel feels. It's positive where the way ahead is downhill.
pub fn Rope.slope(self, along: F64) -> F64 {
  run = @point(along + 0.005) - @point(along - 0.005)
  run.y / run.length()
}

pub fn spot_at(along: F64) -> Spot { (along * 1000.0).round().to_int_clamped(low: 0, high: 1000) }
