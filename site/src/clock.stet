// Turns the screen's frames into the game's ticks.
import ./aiming
import ./game
import ./rules/sheet

// A hidden tab gets no frames, so a longer gap than this many milliseconds counts as a pause.
const longest_frame = 100.0

// Time slows to this pace while the player aims.
const aiming_pace = 1.0 / 3.0

pub fn run() {
  var last_frame = await Window.next_frame()
  var ticks_owed = 0.0
  loop {
    now = await Window.next_frame()
    seconds = min(now - last_frame, longest_frame) / 1000.0
    last_frame = now
    aiming.steer(seconds)
    pace = if aiming.is_aiming { aiming_pace } else { 1.0 }
    ticks_owed += pace * seconds * F64(sheet.ticks_per_second)

    // Rounding to the nearest tick keeps a frame that's slightly early from getting one too few.
    while ticks_owed >= 0.5 {
      game.step()
      ticks_owed -= 1.0
    }
  }
}
