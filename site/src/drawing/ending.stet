// How a trial ends: with a bow in the far basket, or with a tumble and a lab coat for a parachute.
import browser
import ../rules/sheet
import ../rules/trial { Outcome, Trial }
import ../rules/vector { Vector }
import ./ink { Pen, Shape, filled, line }
import ./pieces
import ./professor

const tumble_seconds = 0.9
const leap_speed = 330.0
const floating_speed = 85.0

// Where his middle can be once he's standing at the foot of the page.
const ground = 668.0
const left_margin = 225.0
const right_margin = 1225.0

// Where his wheel was when the trial ended, how fast he was flung, and how long ago that was.
pub data Ending { foot: Vector, fling: F64, seconds: F64 = 0.0 }

pub fn Ending.new(outcome: Outcome, foot: Vector) -> Ending {
  fling = match outcome {
    :crashed(_) => 190.0
    :burst => 40.0
    else => -80.0
  }

  Ending { foot, fling }
}

// A ghost is a still from early in the tumble, so it's flung harder than he was, which sets it
// further from its own wheel and from other ghosts. The notebook only keeps whether he crashed, so
// a burst goes backward like any other fall.
pub fn Ending.of_ghost(foot: Vector, has_crashed: Bool, seconds: F64) -> Ending {
  Ending { foot, fling: if has_crashed { 260.0 } else { -170.0 }, seconds }
}

// Where his middle is. He floats to the nearer margin, clear of the ghosts' notes.
pub fn Ending.position(self) -> Vector {
  tumbled = min(@seconds, tumble_seconds)
  x = min(@foot.x + @fling * tumbled, right_margin)
  y = @foot.y - 64.0 + (sheet.gravity / 2.0 * tumbled - leap_speed) * tumbled
  margin = if x - left_margin < right_margin - x { left_margin } else { right_margin }
  floated = floating_speed * (@seconds - tumbled)
  if y + floated >= ground { return Vector(margin, ground) }
  Vector(x + (margin - x) * floated / (ground - y), y + floated)
}

// He turns one somersault, and then swings under his coat.
fn Ending.turn(self) -> F64 {
  if @seconds < tumble_seconds {
    return (360.0 * @seconds / tumble_seconds).to_radians() * @fling.sign()
  }

  if @position().y < ground { 0.16 * ((@seconds - tumble_seconds) * 3.5).sin() } else { 0.0 }
}

// Draws something in his frame of reference, whose origin is where his wheel used to be.
pub fn Ending.with_body(self, pen: Pen, draw: fn()) {
  ink.placed(pen, @position(), turn: @turn(), () => {
    pen.translate(6, 64)
    draw()
  })
}

fn parachute() -> List<Shape> {
  [
    filled(ink.white, "M-58 -146L-43 -101L-36 -102L-46 -146ZM46 -146L31 -101L24 -102L34 -146Z"),
    filled(
      ink.white,
      "M-60 -142C-56 -200 44 -200 48 -142Q30 -152 14 -143Q-6 -153 -26 -143Q-42 -152 -60 -142Z",
    ),
    line("M-6 -185V-148M-1 -175v.5M-1 -165v.5M-1 -156v.5M-38 -166h14v9h-14Z"),
  ]
}

pub fn draw_fall(pen: Pen, ending: Ending) {
  time = ending.seconds
  wheel =
    ending.foot + Vector(ending.fling * 0.3 * time, (sheet.gravity / 2.0 * time - 120.0) * time)
  ink.placed(pen, wheel, turn: 4.0 * time, () => ink.paint(pen, professor.unicycle(0.0)))

  is_tumbling = time < tumble_seconds
  ending.with_body(pen, () => {
    if not is_tumbling and ending.position().y < ground { ink.paint(pen, parachute()) }
    ink.paint(pen, professor.sprawled(if is_tumbling { :alarmed } else { :calm }))
  })
}

// He hops into the basket with whatever he's still carrying, and jumps for joy.
pub fn draw_arrival(pen: Pen, trial: Trial, ending: Ending) {
  hop = min(ending.seconds / 0.5, 1.0)
  seat = trial.foot() + Vector(58.0 * hop, 32.0 * hop - 140.0 * hop * (1.0 - hop))
  ink.placed(
    pen,
    seat + Vector(-22.0, -16.0) * hop,
    turn: -0.5 * hop,
    () => ink.paint(pen, professor.unicycle(0.0)),
  )
  jump = Vector(0.0, -9.0 * (ending.seconds * 6.3).sin().abs())
  ink.placed(pen, seat + jump, () => ink.paint(pen, professor.sprawled(:delighted)))
  for index, piece in trial.pieces.filter(piece => piece.place is :held) {
    ink.placed(pen, seat + Vector(28.0, -44.0 - 28.0 * F64(index)), () => pieces.draw(pen, piece))
  }
}
