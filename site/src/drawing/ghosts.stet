// Failed trials, left on the page in pencil.
import browser
import ../rules/notebook { Ghost, Lob }
import ../rules/sheet
import ../rules/vector { Vector }
import ./apparatus
import ./ending { Ending }
import ./ink { Pen }
import ./lettering
import ./professor

// The newest ghosts each have a line at the foot of the page, so their notes never overlap.
const note_lines = 5
const note_size = 17.0
const line_height = 22.0

// They keep between the two margins where he lands.
const notes_left = 290.0
const notes_right = 1175.0

// After a fall, verdict.css keeps the result above this line, so the numbers go no higher.
const highest_number = 352.0

pub fn draw(pen: Pen, ghosts: [Ghost]) {
  for index, ghost in ghosts {
    age = ghosts.size - 1 - index
    ink.faintly(pen, max(0.6 - 0.1 * F64(age), 0.15), () => draw_ghost(pen, ghost))
  }

  for caption in captions(ghosts) {
    caption.write(pen)
    body = caption.leads_to else continue
    ink.choose(pen, ink.pencil, width: 1.0)
    ink.faintly(pen, 0.4, () => ink.join(pen, [body, caption.middle - Vector(0.0, caption.size)]))
  }
}

// Each is sketched at a different moment of his tumble, so that like failures don't coincide.
fn pose(ghost: Ghost) -> Ending {
  seconds = 0.1 + 0.11 * F64((ghost.number * 3).floor_mod(7))
  Ending.of_ghost(ghost.foot.point(), ghost.has_crashed, seconds)
}

fn draw_ghost(pen: Pen, ghost: Ghost) {
  ink.choose(pen, ink.pencil, width: 1.6)
  ink.join(pen, (ghost.tracing.track + [ghost.foot]).map(dot => dot.point()))
  for lob in ghost.tracing.lobs { ink.faintly(pen, 0.7, () => draw_lob(pen, lob)) }
  ink.placed(pen, ghost.foot.point(), turn: 0.7, () => ink.sketch(pen, professor.unicycle(0.0)))
  pose(ghost).with_body(pen, () => ink.sketch(pen, professor.sprawled(:alarmed)))
}

fn draw_lob(pen: Pen, lob: Lob) {
  points = lob.dots.map(dot => dot.point())
  ink.choose(pen, ink.pencil, width: 1.2)
  ink.dashed(pen, () => ink.join(pen, points))
  end = points.last_where(point => point.y < sheet.height - 20.0) else return
  ink.placed(pen, end, turn: 0.5, scale: 0.8, () => ink.sketch(pen, apparatus.picture(lob.kind)))
}

// `middle` is on the baseline. A number that's far from its ghost has a line that `leads_to` it.
data Caption { text: Text, middle: Vector, size: F64, opacity: F64, leads_to: Vector? = none }

// The notes of the newest ghosts, and the numbers that tie each of those ghosts to its note.
fn captions(ghosts: [Ghost]) -> List<Caption> {
  var notes = List<Caption>(), numbers = List<Caption>()
  for age in 0..min(ghosts.size, note_lines) {
    ghost = ghosts[ghosts.size - 1 - age]
    opacity = 1.0 - 0.09 * F64(age)
    notes.push(note(ghost, age, opacity))
    numbers.push(number(ghost, numbers, opacity))
  }

  notes + numbers
}

fn note(ghost: Ghost, line: Int, opacity: F64) -> Caption {
  half_width = lettering.width(ghost.note, note_size) / 2.0
  x = max(min(pose(ghost).position().x, notes_right - half_width), notes_left + half_width)
  Caption {
    text: ghost.note,
    middle: Vector(x, 622.0 + line_height * F64(line)),
    size: note_size,
    opacity,
  }
}

// A number goes above its ghost if there's room, and otherwise in the first free place further
// down.
fn number(ghost: Ghost, others: [Caption], opacity: F64) -> Caption {
  body = pose(ghost).position()
  (above, below) = (body.y - 62.0, body.y + 72.0)
  middle = Vector(body.x, if above >= highest_number { above } else { max(below, highest_number) })
  var caption = Caption { text: "({ghost.number})", middle, size: 15.0, opacity }
  for other in others.sorted_by(placed => placed.middle.y) {
    if caption.crowds(other) { caption.middle.y = other.middle.y + line_height }
  }

  if caption.middle.y > body.y + 80.0 { caption.leads_to = body + Vector(0.0, 55.0) }
  caption
}

fn Caption.half_width(self) -> F64 { lettering.width(@text, @size) / 2.0 }

fn Caption.crowds(self, other: Caption) -> Bool {
  apart = @middle - other.middle
  apart.x.abs() < @half_width() + other.half_width() + 10.0 and apart.y.abs() < line_height
}

fn Caption.write(self, pen: Pen) {
  ink.faintly(pen, @opacity, () => lettering.center(pen, @text, @middle, @size, ink.pencil))
}

// Rubs out whatever has come to lie on each note and number, and writes it again.
pub fn uncover_captions(pen: Pen, ghosts: [Ghost]) {
  for caption in captions(ghosts) {
    half = caption.half_width()
    ink.choose(pen, ink.paper, width: caption.size + 4.0)
    ink.join(pen, [caption.middle + Vector(-half, -5.0), caption.middle + Vector(half, -5.0)])
    caption.write(pen)
  }
}
