// The balloons, their baskets and the rope.
import browser
import ../rules/equipment { Side }
import ../rules/rig { Balloon, basket_depth }
import ../rules/trial { Trial }
import ../rules/unicycle { peg }
import ../rules/vector { Vector }
import ./apparatus
import ./ink { Pen, Shape, filled, line }
import ./lettering
import ./pieces

table cloth(side: Side) -> Literal {
  :near => "#ec7a62"
  :far  => "#53aebb"
}

fn envelope(side: Side) -> List<Shape> {
  [
    filled(cloth(side), "M-15 80C-28 58 -64 40 -64 0A64 64 0 0 1 64 0C64 40 28 58 15 80Z"),
    filled(
      "#fff3d4",
      "M-9 80C-18 52 -42 36 -42 -4C-42 -40 -20 -64 0 -64C20 -64 42 -40 42 -4C42 36 18 52 9 80Z",
    ),
    filled(cloth(side), "M-3 80C-10 40 -28 -24 0 -64C28 -24 10 40 3 80Z"),
    filled("#c99a5b", "M-17 79H17L15 88H-15Z"),
  ]
}

fn rags(side: Side) -> List<Shape> {
  [
    filled(
      cloth(side),
      "M-15 80Q-20 55 -38 34L-20 42L-22 12L-6 34L4 2L12 36L32 18L25 46L40 44Q20 60 15 80Z",
    ),
    filled("#c99a5b", "M-17 79H17L15 88H-15Z"),
  ]
}

fn basket() -> List<Shape> {
  [
    filled("#e3bd7c", "M-50 2L-45 48Q-44 54 -38 54H38Q44 54 45 48L50 2Z"),
    line(
      "M-44 16h7M-43 26h7M-42 36h7M37 16h7M36 26h7M35 36h7M-36 47h9M-20 47h9M-4 47h9M12 47h9M28 47h9"
    ),
    filled("#c99a5b", "M-51 -3H51Q57 2 51 7H-51Q-57 2 -51 -3Z"),
    filled("#fffdf5", "M-31 15L31 14L30 39L-30 40Z"),
  ]
}

// Draws all that's behind anyone who's standing in the basket.
pub fn draw_back(pen: Pen, trial: Trial, side: Side) {
  balloon = trial.rig.balloon(side)
  ink.placed(pen, balloon.envelope, turn: -balloon.swing, () => {
    ink.paint(pen, if trial.rig.burst == side { rags(side) } else { envelope(side) })
  })

  draw_hangers(pen, balloon)
  draw_contents(pen, trial, side)
}

// Where a basket's first, second or later piece lies, from the middle of its rim.
fn berth(index: Int) -> Vector {
  Vector(F64(index % 3 * 28 - 28 + index / 3 * 14), F64(-12 - index / 3 * 22))
}

fn draw_contents(pen: Pen, trial: Trial, side: Side) {
  contents = trial.pieces.filter(piece => piece.place == :basket(side))
  ink.placed(pen, trial.rig.balloon(side).rim, () => {
    for index, piece in contents {
      turn = 0.25 * (F64(index) * 2.0 - 1.0).sin()
      ink.placed(pen, berth(index), turn: turn, () => pieces.draw(pen, piece))
    }

    // A countdown goes on top of everything, and water comes out through the wicker.
    for index, piece in contents {
      if trial.is_waiting(piece) { pieces.draw_countdown(pen, piece, berth(index)) }
      pieces.draw_drips(pen, trial, piece, Vector(berth(index).x, basket_depth))
    }
  })
}

fn draw_hangers(pen: Pen, balloon: Balloon) {
  neck = balloon.envelope + Vector(balloon.swing.sin(), balloon.swing.cos()) * 88.0
  ink.choose(pen, ink.blue, width: 1.1)
  for across in [-1.0, -0.35, 0.35, 1.0] {
    ink.join(pen, [neck + Vector(14.0 * across, 0.0), balloon.rim + Vector(49.0 * across, 0.0)])
  }
}

// The basket's label gives all that its balloon bears, including its share of what's on the rope.
pub fn draw_basket(pen: Pen, trial: Trial, side: Side) {
  ink.placed(pen, trial.rig.balloon(side).rim, () => {
    ink.paint(pen, basket())
    lettering.center(pen, "{trial.kilograms_on(side)} kg", Vector(-1.0, 33.0), 17.0, ink.blue)
  })
}

pub fn draw_rope(pen: Pen, trial: Trial) {
  rope = trial.rope()
  corners =
    ([0.0, 1.0] + rope.dents.map(dent => dent.along)).sorted().map(along => rope.point(along))
  ink.choose(pen, ink.blue, width: 5.5)
  ink.join(pen, corners)
  ink.choose(pen, "#e3bd7c", width: 3.0)
  ink.dashed(pen, () => ink.join(pen, corners))

  ink.placed(pen, rope.point(peg - 0.025), turn: -0.2, () => {
    ink.paint(pen, [filled("#f0d9a8", "M-6 -20H-2L0 -6L2 -20H6L4 12H-4Z"), line("M-4 -3H4M0 2V12")])
  })

  for piece in trial.pieces {
    :rope(spot) = piece.place else continue

    // A goose perches, and anything else dangles.
    drop = if piece.kind is :goose { -17.0 } else { 11.0 }
    ink.placed(
      pen,
      rope.point(F64(spot) / 1000.0),
      turn: 0.12 * (trial.seconds() * 3.0 + F64(spot)).sin(),
      () => {
        pen.translate(0, drop)
        ink.paint(pen, apparatus.picture(piece.kind))
      },
    )
  }
}
