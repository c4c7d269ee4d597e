// Failed trials, left on the page in pencil.
import browser
import ../rules/notebook { Ghost, Lob }
import ../rules/sheet
import ../rules/vector { Vector }
import ./apparatus
import ./ending { Ending }
import ./ink { Pen }
import ./lettering
import ./professor

// The newest ghosts each have a line at the foot of the page, so their notes never overlap.
const note_lines = 5
const note_size = 17.0

pub fn draw(pen: Pen, ghosts: [Ghost]) {
  for index, ghost in ghosts {
    age = ghosts.size - 1 - index
    ink.faintly(pen, max(0.6 - 0.1 * F64(age), 0.15), () => draw_ghost(pen, ghost))
  }

  for caption in captions(ghosts) { caption.write(pen) }
}

// Each is sketched at a different moment of his tumble, so that like failures don't coincide.
fn pose(ghost: Ghost) -> Ending {
  seconds = 0.1 + 0.11 * F64((ghost.number * 3).floor_mod(7))
  Ending {
    foot: ghost.foot.point(),
    fling: if ghost.has_crashed { 260.0 } else { -170.0 },
    seconds,
  }
}

fn draw_ghost(pen: Pen, ghost: Ghost) {
  ink.choose(pen, ink.pencil, width: 1.6)
  ink.join(pen, (ghost.tracing.track + [ghost.foot]).map(dot => dot.point()))
  for lob in ghost.tracing.lobs { ink.faintly(pen, 0.7, () => draw_lob(pen, lob)) }
  ink.placed(pen, ghost.foot.point(), turn: 0.7, () => ink.sketch(pen, professor.unicycle(0.0)))
  pose(ghost).with_body(pen, () => ink.sketch(pen, professor.sprawled(:alarmed)))
}

fn draw_lob(pen: Pen, lob: Lob) {
  points = lob.dots.map(dot => dot.point())
  ink.choose(pen, ink.pencil, width: 1.2)
  ink.dashed(pen, () => ink.join(pen, points))
  end = points.last_where(point => point.y < sheet.height - 20.0) else return
  ink.placed(pen, end, turn: 0.5, scale: 0.8, () => ink.sketch(pen, apparatus.picture(lob.kind)))
}

// `middle` is on the baseline.
data Caption { text: Text, middle: Vector, size: F64, opacity: F64 }

fn Caption.half_width(self) -> F64 { lettering.width(@text, @size) / 2.0 }

// The notes of the newest ghosts, and the numbers that tie each of those ghosts to its note.
fn captions(ghosts: [Ghost]) -> List<Caption> {
  var placed = List<Caption>()
  for age, ghost in ghosts.reversed() {
    if age == note_lines { break }
    (body, opacity) = (pose(ghost).position(), 1.0 - 0.09 * F64(age))
    half_width = lettering.width(ghost.note, note_size) / 2.0
    x = max(min(body.x, 1250.0 - half_width), 290.0 + half_width)
    placed.push(Caption {
      text: ghost.note,
      middle: Vector(x, 622.0 + 22.0 * F64(age)),
      size: note_size,
      opacity,
    })

    placed.push(Caption {
      text: "({ghost.number})",
      middle: body + Vector(0.0, -62.0),
      size: 15.0,
      opacity: 0.7 * opacity,
    })
  }

  placed
}

fn Caption.write(self, pen: Pen) {
  ink.faintly(pen, @opacity, () => lettering.center(pen, @text, @middle, @size, ink.pencil))
}
