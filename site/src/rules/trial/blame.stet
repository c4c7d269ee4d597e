// What the advice needs to know of a trial's past. None of it changes how a trial goes.
part of trial

fn Trial.is_behind(self, piece: Piece) -> Bool {
  match piece.place {
    :basket(side) => side is :near
    :rope(spot) => spot < spot_at(@unicycle.along)
    :held | :flying(_) | :lost | :melted => false
  }
}
