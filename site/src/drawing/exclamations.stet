// Comic-strip noises, which pop up where something has happened and then fade.
import browser
import ../rules/sheet
import ../rules/trial { Event, Happening, Trial }
import ../rules/vector { Vector }
import ./ink { Pen }
import ./lettering

pub const lifetime_ticks = 2 * sheet.ticks_per_second

const confetti_colors: List<Text> = ["#ec7a62", "#53aebb", "#e5b04b", "#86c067", "#9a6bb5"]

// `middle` is where the word starts out.
pub data Exclamation { event: Event, tick: Int, middle: Vector }

pub fn Exclamation.new(event: Event, trial: Trial) -> Exclamation {
  Exclamation { event, tick: trial.tick, middle: word_place(event, trial) }
}

fn word_place(event: Event, trial: Trial) -> Vector {
  // A pop goes on its balloon's outer side, clear of the briefing and the result.
  if event.happening is :ended(:burst) and trial.rig.burst is some(side) {
    return trial.rig.balloon(side).envelope
      + Vector(if side == :near { -115.0 } else { 115.0 }, 30.0)
  }

  // Any other word stands off to the left, clear of whatever made the noise.
  Vector((event.position.x - 90.0).clamp(60.0, 1220.0), min(event.position.y - 40.0, 700.0))
}

table word(happening: Happening) -> Str {
  :threw               => "hup!"
  :scooped             => "got it!"
  :sprang              => "sproing!"
  :met(:bounce)        => "boing!"
  :met(:basket(_))     => "thud!"
  :met(:rope(_))       => "twang!"
  :met(:head)          => "BONK!"
  :met(:blot)          => "splot!"
  :met(:edge)          => "oops"
  :ended(:arrived(_))  => "Q.E.D."
  :ended(:crashed(_))  => "CRASH!"
  :ended(:burst)       => "POP!"
  :ended(:rolled_back) => "whoa!"
  :ended(_)            => ""
}

pub fn draw(pen: Pen, exclamation: Exclamation, tick: Int) {
  (happening, position) = (exclamation.event.happening, exclamation.event.position)
  seconds = F64(tick - exclamation.tick) * sheet.tick_seconds
  if happening is :ended(:arrived(_)) {
    draw_confetti(pen, position + Vector(52.0, -20.0), seconds)
  }

  is_loud = happening is :ended(_) | :met(:head)
  middle = exclamation.middle - Vector(0.0, 30.0 * seconds)
  size = (if is_loud { 40.0 } else { 24.0 }) * min(0.5 + 6.0 * seconds, 1.0)
  ink.faintly(pen, (if is_loud { 5.0 } else { 2.4 }) - 3.0 * seconds, () => {
    ink.placed(
      pen,
      middle,
      turn: -0.15,
      () => lettering.center(pen, word(happening), Vector {}, size, ink.blue),
    )
  })
}

fn draw_confetti(pen: Pen, origin: Vector, seconds: F64) {
  ink.faintly(pen, 4.0 - 2.0 * seconds, () => {
    for index in 0..45 {
      velocity = Vector(F64(index * 97 % 420 - 250), F64(-160 - index * index * 61 % 257))
      position = origin + (velocity + Vector(0.0, 190.0 * seconds)) * seconds
      ink.placed(pen, position, turn: F64(index) + 7.0 * seconds, () => {
        ink.fill(pen, confetti_colors[index % confetti_colors.size], "M-6 -3H6V3H-6Z")
      })
    }
  })
}
