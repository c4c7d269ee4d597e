// Nothing appears or vanishes. These say what may become of a piece, for the other parts' claims.
part of trial

// Pieces keep their number and kind. A lost one stays lost, and only a box leaves a basket, once.
spec fn are_kept(before: [Piece], after: [Piece], has_fallen: Bool) -> Bool {
  after.size == before.size
    and every index, piece in before { may_become(piece, after[index], has_fallen) }
}

// What one tick can do to a piece. Ice that's aboard may melt away, and a box may spring if it
// hasn't before. Anything else has only moved.
spec fn may_become(before: Piece, after: Piece, has_fallen: Bool) -> Bool {
  has_melted =
    before.kind is :ice and after.place is :melted and before.place is not :flying(_) | :lost
  has_sprung = before.kind is :jack_in_the_box
    and before.sprang_from is none
    and after.sprang_from is not none
    and before.place is :basket(_) | :flying(_)
    and after.place is :flying(_)
  after.kind == before.kind
    and (has_sprung or after.sprang_from == before.sprang_from)
    and (has_melted or has_sprung or may_move(before, after, has_fallen))
}

// Whether nothing about the pieces has changed but their places.
spec fn have_moved(before: [Piece], after: [Piece], has_fallen: Bool) -> Bool {
  after.size == before.size and every index, piece in before {
    may_move(piece, after[index], has_fallen)
      and after[index].kind == piece.kind
      and after[index].kilograms_melted == piece.kilograms_melted
      and after[index].countdown == piece.countdown
      and after[index].sprang_from == piece.sprang_from
  }
}

// He drops nothing unless he falls, a hanging piece stays put until he has it, and only three kinds
// of thing can catch on the rope.
spec fn may_move(before: Piece, after: Piece, has_fallen: Bool) -> Bool {
  has_stayed = identical(after.place, before.place)
  is_his = after.place is :held or has_fallen
  match before.place {
    :basket(_) | :lost | :melted => has_stayed
    :held => is_his
    :rope(_) => has_stayed or is_his
    :flying(_) =>
      after.place is :flying(_) | :basket(_) | :lost or after.kind is :kettle | :magnet | :goose
  }
}
