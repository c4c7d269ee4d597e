// What the advice needs to know of a trial's past. None of it changes how a trial goes.
part of trial

// Notes the tick of a throw that has kicked him backward, unless he was already rolling back too
// fast for the peg. `before` is the wheel as it was.
fn Trial.note_kick(edit self, before: Unicycle) {
  was_bound_over_peg = before.speed < 0.0 and before.is_too_fast()
  if @unicycle.speed < before.speed and not was_bound_over_peg { @last_kick = @tick }
}

fn Trial.note_weight_behind(edit self) {
  if @pieces.any(piece => @is_behind(piece)) { @has_had_weight_behind = true }
}

fn Trial.is_behind(self, piece: Piece) -> Bool {
  match piece.place {
    :basket(side) => side is :near
    :rope(spot) => spot < spot_at(@unicycle.along)
    :held | :flying(_) | :lost | :melted => false
  }
}

// Weight has been behind him just when some has lain in the near basket, or hung behind him.
spec fn notices_weight_behind(before: Trial, now: Trial) -> Bool {
  has_weight_behind = any piece in before.pieces {
    piece.place is :basket(:near)
      or (piece.place is :rope(spot) and spot < spot_at(before.unicycle.along))
  }

  now.has_had_weight_behind == (before.has_had_weight_behind or has_weight_behind)
}
