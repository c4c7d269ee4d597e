// The pencil case: colors, and the few kinds of mark that every drawing is made of.
import browser
import ../rules/vector { Vector }

pub const blue: Literal = "#232f55"
pub const red: Literal = "#c2362b"
pub const amber: Literal = "#c98600"
pub const green: Literal = "#1f7a4d"
pub const pencil: Literal = "#66646a"
pub const paper: Literal = "#fbf7ea"
pub const white: Literal = "#ffffff"

pub type Pen = CanvasRenderingContext2D

// An outline in SVG's path notation, which suits both the canvas and the page's buttons.
pub data Shape { path: Text, fill: Literal? = none }

pub fn line(path: Str) -> Shape { Shape { path } }
pub fn filled(fill: Literal, path: Str) -> Shape { Shape { path, fill } }

pub fn circle(x: F64, y: F64, radius: F64) -> Text {
  half = "a{radius} {radius} 0 1 0"
  "M{x - radius} {y}{half} {2.0 * radius} 0{half} {-2.0 * radius} 0Z"
}

pub fn choose(pen: Pen, color: Str, width: F64 = 2.0) {
  pen.stroke_style = color
  pen.line_width = width
}

pub fn stroke(pen: Pen, path: Str) { pen.stroke(Path2D(path)) }

pub fn fill(pen: Pen, color: Str, path: Str) {
  pen.fill_style = color
  pen.fill(Path2D(path), :nonzero)
}

// Colors the shapes in, and outlines them in ink.
pub fn paint(pen: Pen, shapes: [Shape]) {
  choose(pen, blue)
  for shape in shapes {
    if shape.fill is some(color) { fill(pen, color, shape.path) }
    stroke(pen, shape.path)
  }
}

// The same shapes in pencil, with no color.
pub fn sketch(pen: Pen, shapes: [Shape]) {
  choose(pen, pencil, width: 1.4)
  for shape in shapes {
    if shape.fill is not none { fill(pen, paper, shape.path) }
    stroke(pen, shape.path)
  }
}

pub fn join(pen: Pen, points: [Vector]) {
  pen.begin_path()
  for point in points { pen.line_to(point.x, point.y) }
  pen.stroke()
}

pub fn arrow(pen: Pen, from: Vector, to: Vector) {
  join(pen, [from, to])
  placed(pen, to, () => stroke(pen, "M-8 -5L0 0L-8 5"), turn: (to.y - from.y).atan2(to.x - from.x))
}

// Draws something about its own origin, and leaves the pen as it was.
pub fn placed(pen: Pen, origin: Vector, draw: fn(), turn: F64 = 0.0, scale: F64 = 1.0) {
  pen.save()
  pen.translate(origin.x, origin.y)
  pen.rotate(turn)
  pen.scale(scale, scale)
  draw()
  pen.restore()
}

pub fn faintly(pen: Pen, opacity: F64, draw: fn()) {
  if opacity <= 0.0 { return }
  pen.save()
  pen.global_alpha = pen.global_alpha * min(opacity, 1.0)
  draw()
  pen.restore()
}

pub fn dashed(pen: Pen, draw: fn()) {
  pen.save()
  pen.set_line_dash([5.0, 6.0])
  draw()
  pen.restore()
}
