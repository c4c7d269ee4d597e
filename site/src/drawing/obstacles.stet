// Things that have been left lying on the page.
import browser
import ../rules/flight { Obstacle }
import ../rules/vector { Vector }
import ./ink { Pen, circle, filled, line }
import ./lettering

// The pictures are drawn at this radius, and then scaled.
const radius = 40.0

pub fn draw(pen: Pen, obstacle: Obstacle) {
  ink.placed(pen, obstacle.center, turn: -0.25, scale: obstacle.radius / radius, () => {
    match obstacle.hazard {
      :eraser => draw_eraser(pen)
      :blot => draw_blot(pen)
    }
  })
}

fn draw_eraser(pen: Pen) {
  ink.fill(pen, "rgb(0 0 0 / 0.15)", circle(2.0, 6.0, radius))
  ink.paint(pen, [
    filled("#f4a9b4", circle(0.0, 0.0, radius)),
    line("M-25 -17A30 30 0 0 1 25 -17M-25 17A30 30 0 0 0 25 17"),
  ])
  lettering.center(pen, "ERASER", Vector(0.0, 6.0), 16.0, ink.blue)
}

fn draw_blot(pen: Pen) {
  ink.fill(pen, ink.blue, circle(0.0, 0.0, radius - 6.0))
  for index in 0..13 {
    reach = radius - 2.0 + F64(index * 7 % 5) * 4.0
    ink.placed(pen, Vector {}, turn: 2.4 * F64(index), () => {
      ink.fill(pen, ink.blue, "M26 -14Q34 -2 {reach - 4.0} -5a5 5 0 1 1 0 10Q34 2 26 14Z")
      if index % 3 == 0 { ink.fill(pen, ink.blue, circle(reach + 12.0, 3.0, 2.5)) }
    })
  }
}
