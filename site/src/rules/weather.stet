// The wind. It depends only on the time, so it can be foreseen exactly.
import math { tau }
import ./sheet
import ./vector { Vector }

// The gusts and the drift of the balloons repeat after this many ticks.
pub const cycle_ticks = 12 * sheet.ticks_per_second

pub const updraft_half_width = 70.0
const updraft_speed = 420.0

// Speeds are positive toward the far basket. `burner_x` is where a Bunsen burner sends up a column
// of hot air.
pub data Weather { breeze: F64 = 0.0, gusts: F64 = 0.0, burner_x: F64? = none }

// A sine wave that goes round `turns` times in a cycle.
pub fn wave(tick: Int, turns: Int, phase: F64 = 0.0) -> F64 {
  (tau * F64(turns * (tick % cycle_ticks)) / F64(cycle_ticks) + phase).sin()
}

pub fn Weather.wind(self, tick: Int) -> F64 {
  @breeze + @gusts * (0.75 * wave(tick, 2) + 0.25 * wave(tick, 3))
}

// How far the wind has carried the air, give or take a constant.
pub fn Weather.blown(self, tick: Int) -> F64 {
  gusted =
    0.75 / 2.0 * wave(tick, 2, phase: -tau / 4.0) + 0.25 / 3.0 * wave(tick, 3, phase: -tau / 4.0)
  (@breeze * F64(tick) + @gusts * gusted * F64(cycle_ticks) / tau) * sheet.tick_seconds
}

test "the air that's drawn moves at the speed of the wind" (tick: u16, breeze: i8, gusts: u8) {
  weather = Weather { breeze: F64(breeze), gusts: F64(gusts) }
  speed = (weather.blown(Int(tick) + 1) - weather.blown(tick)) / sheet.tick_seconds
  expect (speed - weather.wind(tick)).abs() < 1.0
}

// How the air is moving at one point.
pub fn Weather.air(self, tick: Int, point: Vector) -> Vector {
  is_heated = @burner_x is some(x) and (point.x - x).abs() < updraft_half_width
  Vector(@wind(tick), if is_heated { -updraft_speed } else { 0.0 })
}
