// A picture of each piece of equipment, about 40 units wide and 32 high, centered on the origin.
import ../rules/equipment { Kind }
import ./ink { Shape, circle, filled, line }

const brass: Literal = "#e5b04b"
const steel: Literal = "#dfe4ea"

pub fn picture(kind: Kind) -> List<Shape> {
  match kind {
    :anvil => [
      filled(
        "#707c91",
        "M-26 -14H20V-5Q9 -4 9 3Q9 7 17 9V15H-14V9Q-6 7 -6 2Q-6 -3 -11 -4Q-22 -6 -26 -14Z",
      ),
      line("M-9 -14V-9H14"),
    ]
    :safe => [
      filled("#5f9180", "M-18 -15H18V15H12V12H-12V15H-18Z"),
      line("M-13 -10H13V7H-13ZM8 -5V2"),
      filled(brass, circle(-3.0, -1.5, 5.0)),
    ]
    :microscope => [
      filled("#55607a", "M0 -9C19 -8 19 8 9 11H2C12 6 11 -2 -2 -3Z"),
      filled(brass, "M0 -18L7 -14L-4 3L-11 -1Z"),
      filled("#55607a", "M-16 11H16V15H-16Z"),
      line("M-14 6H6"),
    ]
    :globe => [
      filled(brass, "M-10 16Q0 5 10 16Z"),
      filled("#8ccbec", circle(0.0, -3.0, 13.0)),
      filled("#86c067", "M-9 -12Q0 -12 -2 -6Q3 -1 -3 5Q-5 -2 -12 -5ZM12 -7Q3 -7 7 -1L10 4Z"),
      line("M8 -17A16.5 16.5 0 0 1 -6 12"),
    ]
    :thesis => [
      filled("#9a6bb5", "M-20 5H19V15H-20Z"),
      filled(ink.white, "M-16 -5H21Q18 0 21 5H-16Q-20 0 -16 -5Z"),
      filled("#d96a55", "M-19 -15H16V-5H-19Z"),
      line("M-10 0H15M-13 -15V-5M10 -15V-5M-14 5V15M-5 10H10"),
    ]
    :flask => [
      filled("#eef9fb", "M-5 -15H5V-5L15 11Q17 15 12 15H-12Q-17 15 -15 11L-5 -5Z"),
      filled("#97dd62", "M-10 3Q-4 0 0 3T10 3L15 11Q17 15 12 15H-12Q-17 15 -15 11Z"),
      line("M-8 -15H8M-3 9v.3M5 10v.3"),
    ]
    :magnet => [
      filled("#dd4a3c", "M-18 15V2A18 18 0 0 1 18 2V15H7V2A7 7 0 0 0 -7 2V15Z"),
      filled(steel, "M-18 7H-7V15H-18ZM7 7H18V15H7Z"),
    ]
    :kettle => [
      line("M-11 -2C-15 -21 13 -21 9 -2"),
      filled("#e08a4c", "M11 3L19 -6H24L15 11Z"),
      filled("#e08a4c", "M-17 15C-21 -13 19 -13 15 15Z"),
      line("M-9 -2H7M-1 -6V-9M-11 5V10"),
    ]
    :goose => [
      line("M-4 9V15H0M3 9V15H7"),
      filled("#f29b38", "M16 -20L26 -16L16 -14Z"),
      filled(
        ink.white,
        "M-22 -7Q-8 -3 6 -5C2 -25 17 -25 17 -17Q17 -13 13 -13C22 14 -17 20 -22 -7Z",
      ),
      line("M-11 0Q-3 8 6 1M12 -18v.3"),
    ]
    :ice => [
      filled("#e9f8fd", "M-19 -8L-10 -16H20L11 -8Z"),
      filled("#8fd0e8", "M11 -8L20 -16V6L11 15Z"),
      filled("#c3e9f7", "M-19 -8H11V15H-15Q-19 15 -19 11Z"),
      line("M-13 3L-7 -3M-11 9L-1 -1"),
    ]
    :jack_in_the_box => [
      line("M15 3H21V-5H26"),
      filled("#dd4a3c", "M-15 -11H15V15H-15Z"),
      filled("#ffe58a", "M0 -7L9 2L0 11L-9 2Z"),
      filled("#53aebb", "M-17 -16H17V-11H-17Z"),
    ]
  }
}

// The jack-in-the-box, once Jack is out.
pub fn sprung_box() -> List<Shape> {
  [
    line("M0 -11L6 -14L-6 -17L6 -20L0 -23M15 3H21V-5H26"),
    filled("#9a6bb5", "M-7 -33L0 -46L7 -33Z"),
    filled("#f7cfae", circle(0.0, -29.0, 7.5)),
    line("M-3 -31v.3M3 -31v.3M-3 -27Q0 -24 3 -27"),
    filled("#53aebb", "M-15 -11L-27 -36L-31 -34L-19 -9Z"),
    filled("#dd4a3c", "M-15 -11H15V15H-15Z"),
    filled("#ffe58a", "M0 -7L9 2L0 11L-9 2Z"),
  ]
}
