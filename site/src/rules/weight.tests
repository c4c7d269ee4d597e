import ./equipment { Flight }
import ./vector { Vector }

test "each place puts its weight on the right balloon" {
  pieces = [
    Piece { kind: :globe },
    Piece { kind: :anvil, place: :basket(:far) },
    Piece { kind: :flask, place: :basket(:near) },
    Piece { kind: :kettle, place: :rope(900) },
    Piece { kind: :safe, place: :lost },
    Piece { kind: :magnet, place: :flying(Flight { position: Vector {}, velocity: Vector {} }) },
  ]

  // He and the globe weigh 65 kg, a quarter of the way along.
  expect load(pieces, 250, :near) == 48_750 + 10_000 + 2000
  expect load(pieces, 250, :far) == 16_250 + 60_000 + 18_000
  expect rolling_kilograms(pieces) == 65
}

test "with empty hands, he drags down whichever balloon is nearer" {
  expect depth([], 499, :near) > depth([], 499, :far)
  expect depth([], 500, :near) == depth([], 500, :far)
  expect depth([], 501, :near) < depth([], 501, :far)
}
