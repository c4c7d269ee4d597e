// The state of play.
import ./rules/crossings { Crossing }
import ./rules/sheet
import ./rules/trial { Trial }

// A hidden tab gets no frames, so a longer gap than this many milliseconds counts as a pause.
const longest_frame = 100.0

pub var crossing = Crossing.first_principles
pub var trial = Trial(Crossing.first_principles.setup())

task keep_time {
  var last_frame = await Window.next_frame()
  var ticks_owed = 0.0
  loop {
    now = await Window.next_frame()
    ticks_owed += min(now - last_frame, longest_frame) / 1000.0 * F64(sheet.ticks_per_second)
    last_frame = now
    while ticks_owed >= 0.5 {
      @trial.step()
      ticks_owed -= 1.0
    }
  }
}
