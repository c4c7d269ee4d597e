// The unicycle has no pedals or brakes. Only slopes, kicks and a stiff bearing change its speed.
import ./rig { Rope }
import ./sheet { tick_seconds }

// He starts against a clothes peg, which keeps him from rolling back into the near basket.
pub const peg = 0.25

// The fastest arrival that's gentle, in centimeters a second. The peg can't stop more than this
// either.
pub const gentle_speed = 120

const slope_pull = 380.0
const bearing_drag = 0.5

// His wobbling soaks up all but this share of a throw's momentum.
const recoil = 0.11

// `speed` is in units a second, and is positive toward the far basket.
pub data Unicycle { along: F64 = peg, speed: F64 = 0.0 }

pub fn Unicycle.roll(edit self, rope: Rope) {
  // A peg that he's already leaning on takes any backward kick.
  if @along <= peg { @speed = max(@speed, 0.0) }
  @speed += (slope_pull * rope.slope(@along) - bearing_drag * @speed) * tick_seconds
  @along = (@along + @speed * tick_seconds / rope.span()).clamp(peg, 1.0)
}

// Whether he's faster than gentle, whichever way he's going.
pub fn Unicycle.is_too_fast(self) -> Bool { @centimeters_per_second() > gentle_speed }

// The peg stops him, unless he's too fast for it.
pub fn Unicycle.meet_peg(edit self) {
  if @along <= peg and not @is_too_fast() { @speed = 0.0 }
}

// Whether the two are within about two millimeters, and two millimeters a second.
pub fn Unicycle.is_like(self, other: Unicycle) -> Bool {
  (@along - other.along).abs() < 0.0001 and (@speed - other.speed).abs() < 0.1
}

// The page shows this very number, so a verdict never disagrees with it.
pub fn Unicycle.centimeters_per_second(self) -> Int {
  (@speed.abs() * 100.0 / sheet.units_per_meter).round().to_int_clamped(low: 0)
}

// The change in his speed when he throws something at `throw_speed` along the rope.
pub fn kick(throw_speed: F64, thrown_kilograms: Int, rolling_kilograms: Int) -> F64 {
  // Each throw kicks him the other way.
  claim if 1 <= thrown_kilograms <= 100 and 1 <= rolling_kilograms <= 1000 {
    (if 1.0 <= throw_speed <= 1e6 { result < 0.0 })
      and (if -1e6 <= throw_speed <= -1.0 { result > 0.0 })
  }

  -recoil * throw_speed * F64(thrown_kilograms) / F64(rolling_kilograms)
}

pub fn speed_text(centimeters_per_second: Int) -> Text {
  "{(F64(centimeters_per_second) / 100.0).to_fixed(2)} m/s"
}

expect speed_text(105) == "1.05 m/s"
