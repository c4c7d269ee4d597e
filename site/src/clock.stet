// Turns the screen's frames into the game's ticks.
import ./aiming
import ./commands
import ./game
import ./rules/sheet

// A hidden tab gets no frames, so a longer gap than this many milliseconds counts as a pause.
const longest_frame = 100.0

// Time slows to this pace while the player aims.
const aiming_pace = 1.0 / 3.0

var ticks_owed = 0.0

pub fn advance(milliseconds: F64) {
  if commands.is_help_open { return }
  seconds = min(milliseconds, longest_frame) / 1000.0
  aiming.steer(seconds)
  pace = if aiming.is_aiming { aiming_pace } else { 1.0 }
  @ticks_owed += pace * seconds * F64(sheet.ticks_per_second)

  // Rounding to the nearest tick keeps a frame that's slightly early from getting one too few.
  while @ticks_owed >= 0.5 {
    game.step()
    @ticks_owed -= 1.0
  }
}
