// The professor. His shapes have their origin where his tire touches the rope.
import browser
import ../rules/equipment { Piece }
import ../rules/trial { Trial }
import ../rules/vector { Vector }
import ./ink { Pen, Shape, circle, filled, line }
import ./pieces

pub type Mood = calm | alarmed | delighted

const skin: Literal = "#f7cfae"
const tweed: Literal = "#9a7048"
const wheel_radius = 18.0

pub fn head(mood: Mood) -> List<Shape> {
  hair = if mood is :alarmed {
    "M-12 -89L-34 -92L-25 -99L-42 -106L-26 -109L-36 -123L-20 -117L-19 -132L-10 -118L0 -128L1 -110Z"
  } else {
    "M-12 -89Q-30 -85 -25 -96Q-37 -100 -26 -106Q-33 -118 -20 -115Q-17 -125 -10 -115Q0 -122 2 -110Z"
  }

  mouth = match mood {
    :calm => line("")
    :alarmed => filled("#7c2a2a", circle(-1.0, -87.0, 4.0))
    :delighted => filled("#d9605a", "M-7 -91Q-1 -79 5 -91Z")
  }

  [
    filled("#eceef3", hair),
    filled(skin, circle(-6.0, -100.0, 14.0)),
    mouth,
    filled(ink.white, circle(-7.0, -103.0, 5.5) + circle(5.0, -103.0, 5.5)),
    line("M-5.5 -103v.4M6.5 -103v.4"),
    filled("#eceef3", "M-12 -90Q-8 -98 0 -95Q8 -98 11 -90Q4 -89 0 -92Q-5 -89 -12 -90Z"),
  ]
}

// `flap` is how far his coat's tails have blown out behind him.
pub fn coat(flap: F64) -> List<Shape> {
  [
    filled(
      ink.white,
      "M-14 -86Q-20 -66 {-21.0 - flap} {-40.0 - flap}L{-13.0 - flap / 2.0} -46L6 -46Q9 -70 1 -86Z",
    ),
    filled(ink.red, "M-8 -86L4 -79V-86L-8 -79Z"),
    line("M-12 -57H-5V-52H-12Z"),
  ]
}

// With no pedals to stand on, his legs stick out in front.
fn leg(raised: F64) -> List<Shape> {
  (x, y) = (20.0 + raised / 2.0, -28.0 - raised)
  [
    filled(tweed, "M-4 -52L15 -50L{x + 3.0} {y - 2.0}l-6 3L11 -43H-4Z"),
    filled("#4a3a35", "M{x - 4.0} {y + 1.0}l3 5q14 -4 13 -10q-4 -3 -9 2Z"),
  ]
}

// `turn` is how far the wheel has gone round, in radians.
pub fn unicycle(turn: F64) -> List<Shape> {
  var shapes: List<Shape> = [
    filled("#4b5266", circle(0.0, -wheel_radius, wheel_radius)),
    filled(ink.paper, circle(0.0, -wheel_radius, 14.0)),
  ]

  for angle in [turn, turn + 1.05, turn + 2.1] {
    (x, y) = (14.0 * angle.cos(), 14.0 * angle.sin())
    shapes.push(line("M{x} {y - wheel_radius}L{-x} {-y - wheel_radius}"))
  }

  shapes + [filled(ink.red, "M-2 -16V-42H-9V-46H8V-42H2V-16Z")]
}

// Off the unicycle, with his arms in the air.
pub fn sprawled(mood: Mood) -> List<Shape> {
  limbs: List<Shape> = [
    filled(tweed, "M-16 -48L-24 -20H-17L-7 -42L3 -20H10L3 -48Z"),
    filled("#4a3a35", "M-16 -20v5h-15q0 -6 7 -5ZM2 -20v5h15q0 -6 -7 -5Z"),
    filled(ink.white, "M-14 -72L-40 -94L-35 -99L-10 -82ZM3 -72L28 -94L23 -99L-1 -82Z"),
    filled(skin, circle(-40.0, -99.0, 4.5) + circle(28.0, -99.0, 4.5)),
  ]

  limbs + coat(0.0) + head(mood)
}

// `distance` is how far he has rolled. The stack is listed from the bottom up.
pub data Riding { stack: List<Piece>, mood: Mood, speed: F64, distance: F64, seconds: F64 }

pub fn draw_riding(pen: Pen, trial: Trial, riding: Riding) {
  flail = if riding.mood is :alarmed {
    10.0 * (riding.seconds * 17.0).sin()
  } else {
    3.0 * (riding.seconds * 2.0).sin()
  }

  flap = (riding.speed / 7.0).clamp(0.0, 22.0) * (1.0 + 0.15 * (riding.seconds * 20.0).sin())
  ink.paint(pen, leg(10.0 - flail) + unicycle(riding.distance / wheel_radius) + leg(2.0 + flail))
  ink.paint(pen, coat(flap) + head(riding.mood))
  draw_stack(pen, trial, riding)
  ink.paint(pen, arm(if riding.stack.is_empty() { -72.0 + 2.0 * flail } else { -60.0 }))
}

fn arm(hand_y: F64) -> List<Shape> {
  [
    filled(ink.white, "M-11 -75Q-4 -56 22 {hand_y + 3.0}v-7Q2 -65 -3 -77"),
    filled(skin, circle(25.0, hand_y, 4.5)),
  ]
}

// The higher a piece is, the more it teeters and trails behind him.
fn draw_stack(pen: Pen, trial: Trial, riding: Riding) {
  lean = 0.04 * (riding.seconds * 2.6).sin() - (riding.speed / 1400.0).clamp(-0.1, 0.1)
  var center = Vector(29.0, -77.0)
  var undersides = List<Vector>()
  for index, piece in riding.stack {
    turn = lean * F64(index)

    // The pile settles as any ice in it shrinks.
    settling = Vector(0.0, 14.5 * (1.0 - pieces.size(piece)))
    center += settling
    ink.placed(pen, center, turn: turn, scale: 0.95, () => pieces.draw(pen, piece))
    undersides.push(center + Vector(0.0, 14.5) - settling)
    center += Vector((turn + lean).sin(), -turn.cos()) * 29.0 + settling
  }

  // Drips go in front of the whole pile.
  for index, piece in riding.stack { pieces.draw_drips(pen, trial, piece, undersides[index]) }
}
