// The professor's handwriting. It's drawn stroke by stroke, so it looks the same on every device.

// Strokes are given at this size, with the baseline at y = 0.
pub const size = 20.0
const gap = 3.0

// A letter's strokes, and how far along the line it starts.
pub data Letter { x: F64, strokes: Literal }
pub data Writing { letters: List<Letter>, width: F64 }

pub fn spell(text: Str) -> Writing {
  var letters = List<Letter>(), x = 0.0
  for character in text.chars {
    (width, strokes) = glyph(character)
    letters.push(Letter { x, strokes })
    x += width + gap
  }

  Writing { letters, width: max(x - gap, 0.0) }
}

// A character's width and strokes. One that he can't write is left as a space.
table glyph(character: Char) -> (F64, Literal) {
  'a'  => (9.0, "M8 -8C5 -12 0 -9 0 -4C0 1 6 1 8 -6M8 -10Q7.5 -3 9 0")
  'b'  => (8.0, "M.5 -16L0 0M.5 -7C4 -12 9 -10 8 -4C7 1 2 1 0 -1")
  'c'  => (7.0, "M7 -9C3 -12 0 -8 0 -4C0 1 5 1 7 -2")
  'd'  => (9.0, "M8 -8C4 -12 0 -8 0 -4C0 1 6 1 8 -5M8.5 -16Q7.5 -4 9 0")
  'e'  => (8.0, "M0 -5C10 -4 8 -11 4 -10C-2 -9 -1 4 8 -1.5")
  'f'  => (7.0, "M8 -15C3 -18 2.5 -13 2.5 0M-.5 -9L7 -9.5")
  'g'  => (8.0, "M8 -8C4 -12 0 -9 0 -5C0 1 6 0 8 -6M8 -10L7.5 2C7 7 2 7 0 4")
  'h'  => (8.0, "M.5 -16L0 0M.5 -6C4 -12 8 -11 8 -6V0")
  'i'  => (2.0, "M1 -10L.7 0M1 -14.5v.4")
  'j'  => (4.0, "M3 -10V3Q2 8 -2 5M3 -14.5v.4")
  'k'  => (8.0, "M.5 -16L0 0M7 -10L1 -5L8 0")
  'l'  => (3.0, "M1 -16Q0 -2 1.5 -.5L3 0")
  'm'  => (13.0, "M0 -10V0M0 -6C3 -12 6.5 -11 6.5 -6V0M6.5 -6C9 -12 13 -11 13 -6V0")
  'n'  => (8.0, "M0 -10V0M0 -6C4 -12 8 -11 8 -6V0")
  'o'  => (8.5, "M4.5 -10C-1 -10 -2 0 4 0C10 0 10 -10 3.5 -10")
  'p'  => (8.0, "M.3 -10L0 6M.5 -7C4 -12 9 -10 8 -4C7 1 2 1 .3 -1")
  'q'  => (9.0, "M8 -8C4 -12 0 -9 0 -4C0 1 6 1 8 -6M8 -10L7.5 6L10 4")
  'r'  => (6.5, "M0 -10V0M0 -5Q3 -12 7 -9.5")
  's'  => (7.0, "M6.5 -9C2 -12 -3 -7 3.5 -5C10 -3 5 2 0 -1")
  't'  => (7.0, "M3 -14Q1 3 7 -.5M-.5 -9.5L7 -10")
  'u'  => (9.0, "M0 -10C-1 3 6 1 8 -5M8 -10Q7.5 -3 9 0")
  'v'  => (8.0, "M0 -10L4 0L8 -10")
  'w'  => (13.0, "M0 -10L3 0L6.5 -8L10 0L13 -10")
  'x'  => (8.0, "M0 -10L8 0M8 -10L0 0")
  'y'  => (8.0, "M0 -10C-1 2 6 0 8 -6M8 -10L7.5 2C7 7 2 7 0 4")
  'z'  => (8.0, "M0 -10H8L0 0H8")
  'A'  => (12.0, "M0 0L6 -16L12 0M2 -5.5L10.5 -6")
  'B'  => (10.0, "M0 0L.5 -16C11 -17 11 -9 3 -8.5C13 -9 12 1 0 0")
  'C'  => (11.0, "M11 -14C5 -19 0 -13 0 -7C0 1 7 2 11 -3")
  'D'  => (11.0, "M0 0L.5 -16C14 -16 15 0 0 0")
  'E'  => (10.0, "M10 -16H.5L0 0H10M.5 -8L8 -8.5")
  'F'  => (9.0, "M10 -16H.5L0 0M.5 -8L8 -8.5")
  'G'  => (12.0, "M11 -14C5 -19 0 -13 0 -7C0 2 12 2 12 -7H6")
  'H'  => (11.0, "M.5 -16L0 0M11 -16L10.5 0M0 -8L11 -8.5")
  'I'  => (6.0, "M3 -16V0M0 -16H6M0 0H6")
  'J'  => (9.0, "M9 -16V-5C9 2 0 2 0 -4")
  'K'  => (10.0, "M.5 -16L0 0M10 -16L1 -7.5L10.5 0")
  'L'  => (9.0, "M.5 -16L0 0H9")
  'M'  => (14.0, "M0 0L1.5 -16L7 -4L13 -16L14 0")
  'N'  => (11.0, "M0 0L.5 -16L10.5 0L11 -16")
  'O'  => (13.0, "M7 -16C-2 -16 -2 0 6 0C15 0 15 -16 5.5 -16")
  'P'  => (10.0, "M0 0L.5 -16C13 -17 13 -6 .5 -6.5")
  'Q'  => (13.0, "M7 -16C-2 -16 -2 0 6 0C15 0 15 -16 5.5 -16M8 -4L13 2")
  'R'  => (10.0, "M0 0L.5 -16C12 -17 12 -7 1.5 -7.5L10.5 0")
  'S'  => (10.0, "M9.5 -14C4 -19 -5 -12 5 -8.5C15 -4 6 3 0 -2")
  'T'  => (11.0, "M-.5 -15.5L12 -16M6 -16L5.5 0")
  'U'  => (11.0, "M0 -16V-6C0 2 11 2 11 -6V-16")
  'V'  => (12.0, "M0 -16L6 0L12 -16")
  'W'  => (17.0, "M0 -16L4 0L8.5 -12L13 0L17 -16")
  'X'  => (11.0, "M0 -16L11 0M11 -16L0 0")
  'Y'  => (11.0, "M0 -16L5.5 -8L11 -16M5.5 -8V0")
  'Z'  => (11.0, "M0 -16H11L0 0H11")
  '0'  => (9.0, "M5 -15C-1.5 -15 -1.5 0 4.5 0C10.5 0 10.5 -15 4 -15")
  '1'  => (7.0, "M.5 -12L5 -15L4.5 0")
  '2'  => (9.0, "M.5 -12C3 -18 15 -14 0 0H9")
  '3'  => (9.0, "M.5 -13.5C7 -18 12 -10 3.5 -8C13 -7 8 4 0 -1.5")
  '4'  => (9.0, "M7 0V-15L0 -4.5H10")
  '5'  => (9.0, "M8.5 -15H1.5L1 -8.5C12 -12 11 4 0 -1")
  '6'  => (9.0, "M7.5 -15C-1 -14 -2 0 4.5 0C11 0 10 -13 .5 -6")
  '7'  => (9.0, "M0 -15H9L3 0")
  '8'  => (9.0, "M4.5 -8C-3 -12 2 -15 4.5 -15C8 -15 11 -12 4.5 -8C-3 -4 1 0 4.5 0C8 0 12 -4 4.5 -8")
  '9'  => (9.0, "M8.5 -12C6 -19 -3 -13 1 -8Q5 -5 8.5 -11L7 0")
  '.'  => (2.0, "M1 -.5v.4")
  ','  => (2.0, "M1.5 -1L0 3")
  ':'  => (2.0, "M1 -.5v.4M1 -8.5v.4")
  '\'' => (2.0, "M1.5 -16L.5 -12")
  '!'  => (3.0, "M2 -16L1.3 -5M1 -.5v.4")
  '?'  => (8.0, "M0 -13C3 -19 13 -14 4 -8V-5M4 -.5v.4")
  '-'  => (7.0, "M0 -6L7 -6.3")
  '+'  => (10.0, "M0 -8H10M5 -13V-3")
  '/'  => (7.0, "M7 -16L0 2")
  '('  => (4.0, "M4 -17Q-3 -7 4 3")
  ')'  => (4.0, "M0 -17Q7 -7 0 3")
  else => (5.0, "")
}
