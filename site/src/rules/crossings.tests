test "Volume II has six crossings, and only the last two have both the ice and the box" {
  both = Volume.second.crossings().map(crossing => {
    kinds = crossing.setup().pieces.map(piece => piece.kind)
    kinds.has(Kind.ice) and kinds.has(Kind.jack_in_the_box)
  })

  expect both == [false, false, false, false, true, true]
}
