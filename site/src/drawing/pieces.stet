// The equipment as it is just now: ice drips and shrinks, and a box counts down and springs open.
import browser
import ../rules/equipment { Piece }
import ../rules/sheet
import ../rules/trial { Trial }
import ../rules/vector { Vector }
import ./apparatus
import ./ink { Pen, circle, filled }
import ./lettering

const water: Literal = "#3b9fd1"

// The share of its full size at which a piece is drawn. Even the last of the ice can be seen.
pub fn size(piece: Piece) -> F64 { 1.0 - 0.7 * piece.share_melted() }

pub fn draw(pen: Pen, piece: Piece) {
  shapes = if piece.sprang_from is none {
    apparatus.picture(piece.kind)
  } else {
    apparatus.sprung_box()
  }

  ink.placed(pen, Vector {}, scale: size(piece), () => ink.paint(pen, shapes))
}

// If a piece is melting, drops of water fall from under `source` and fade.
pub fn draw_drips(pen: Pen, trial: Trial, piece: Piece, source: Vector) {
  if not trial.is_melting(piece) { return }
  for index, across in [-9.0, 2.0, 11.0] {
    cycles = 1.3 * trial.seconds() + 0.37 * F64(index)
    fallen = cycles - cycles.floor()
    ink.placed(pen, source + Vector(across, 6.0 + 44.0 * fallen * fallen), () => {
      ink.faintly(pen, 4.0 * (1.0 - fallen), () => ink.fill(pen, water, "M0 -7Q8 4 0 4Q-8 4 0 -7Z"))
    })
  }
}

// The seconds until a waiting box springs, rounded up.
pub fn seconds_left(box: Piece) -> Int { box.countdown / sheet.ticks_per_second + 1 }

pub fn draw_countdown(pen: Pen, box: Piece, middle: Vector) {
  ink.placed(pen, middle + Vector(0.0, -24.0), () => {
    ink.paint(pen, [filled(ink.white, circle(0.0, 0.0, 16.0))])
    lettering.center(pen, "{seconds_left(box)}", Vector(-1.0, 10.0), 27.0, ink.red)
  })
}
