// The parts of the notebook's page that never move.
import browser
import ../rules/crossings { Crossing, briefing }
import ../rules/notebook { Ghost }
import ../rules/sheet
import ../rules/vector { Vector }
import ./ghosts
import ./ink { Pen, circle, filled, line }
import ./lettering
import ./obstacles

const square = 20

pub fn draw(pen: Pen, crossing: Crossing, failures: [Ghost]) {
  pen.fill_style = ink.paper
  pen.fill_rect(0, 0, sheet.width, sheet.height)
  draw_grid(pen)
  draw_coffee_ring(pen, crossing)
  ghosts.draw(pen, failures)
  draw_binding(pen)
  for obstacle in crossing.setup().obstacles { obstacles.draw(pen, obstacle) }
}

pub fn draw_heading(pen: Pen, crossing: Crossing) {
  lettering.center(
    pen,
    "Fig. {crossing.number()}: {crossing.title}",
    Vector(640.0, 120.0),
    28.0,
    ink.blue,
  )
  lettering.center(pen, briefing(crossing), Vector(640.0, 154.0), 17.0, ink.blue)
}

fn draw_grid(pen: Pen) {
  for index in 0..64 {
    ink.choose(pen, if index % 5 == 0 { "#c2d8dc" } else { "#e0e9e2" }, width: 1.0)
    at = index * square
    ink.stroke(pen, "M{at} 0V{sheet.height}")
    ink.stroke(pen, "M0 {at}H{sheet.width}")
  }
}

// He puts his cup down somewhere else on each page.
fn draw_coffee_ring(pen: Pen, crossing: Crossing) {
  center = Vector(F64(100 + crossing.number() * 1090 % 1150), 660.0)
  ink.placed(pen, center, turn: F64(crossing.number()), () => {
    ink.choose(pen, "rgb(150 100 40 / 0.11)", width: 7.0)
    ink.stroke(pen, circle(0.0, 0.0, 66.0))
    pen.line_width = 4
    ink.stroke(pen, "M-66 -14A68 68 0 0 1 56 -38M60 34A68 68 0 0 1 -8 70")
  })
}

fn draw_binding(pen: Pen) {
  shade = pen.create_linear_gradient(0, 0, 0, 50)
  shade.add_color_stop(0, "rgb(60 40 10 / 0.25)")
  shade.add_color_stop(1, "rgb(60 40 10 / 0)")
  pen.fill_style = shade
  pen.fill_rect(0, 0, sheet.width, 50)

  coil = [
    filled("#3a302b", circle(0.0, 28.0, 8.0)),
    filled("#cfd5dc", "M-4 -4Q-10 14 -5 34L0 {sheet.spike_tips}L5 34Q1 14 7 -4Z"),
    line("M-4 44L-10 53M4 50L9 59"),
  ]

  for index in 0..32 {
    ink.placed(pen, Vector(20.0 + 40.0 * F64(index), 0.0), () => ink.paint(pen, coil))
  }
}
