// Writing on the canvas by hand.
import browser
import ../rules/vector { Vector }
import ./alphabet
import ./ink { Pen }

pub fn width(text: Str, size: F64) -> F64 { alphabet.spell(text).width * size / alphabet.size }

// `start` is the left end of the baseline.
pub fn write(pen: Pen, text: Str, start: Vector, size: F64, color: Str) {
  ink.placed(pen, start, scale: size / alphabet.size, () => {
    ink.choose(pen, color, width: 1.9)
    pen.transform(1, 0, -0.12, 1, 0, 0)
    strokes = Path2D()
    for index, letter in alphabet.spell(text).letters {
      // A hand doesn't keep quite to the line.
      strokes.add_path(Path2D(letter.strokes), e: letter.x, f: 0.5 * (F64(index) * 1.9).sin())
    }

    pen.stroke(strokes)
  })
}

pub fn center(pen: Pen, text: Str, middle: Vector, size: F64, color: Str) {
  write(pen, text, middle - Vector(width(text, size) / 2.0, 0.0), size, color)
}
