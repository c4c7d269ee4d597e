// Ice melts from the first throw until the trial ends.
part of trial

// How long ice takes to lose a kilogram.
const melting_ticks = sheet.ticks_per_second / 2

pub fn Trial.is_melting(self, piece: Piece) -> Bool {
  piece.can_melt() and @first_throw is not none and @outcome is none
}

fn Trial.melt(edit self) {
  spec is_thaw =
    old @outcome is none and old @first_throw is some(start) and (old @tick - start) % 90 == 0
  claim identical(self, Trial { ..old self, pieces: @pieces }) and @pieces.size == old @pieces.size
  claim every index, piece in old @pieces {
    identical(@pieces[index], if is_thaw and piece.can_melt() { piece.thawed() } else { piece })
  }

  start = @first_throw else return
  if @outcome is not none or (@tick - start) % melting_ticks != 0 { return }
  for index in 0..@pieces.size {
    if @pieces[index].can_melt() { @pieces[index] = @pieces[index].thawed() }
  }
}

// Only ice changes weight. It loses a kilogram each half second from the first throw to the end.
spec fn melts_on_time(before: Trial, now: Trial) -> Bool {
  is_thaw = before.outcome is none
    and before.first_throw is some(start)
    and (before.tick + 1 - start) % 90 == 0
  every index, piece in before.pieces {
    loss = if is_thaw and piece.kind is :ice and piece.kilograms() > 0 { 1 } else { 0 }
    now.pieces[index].kilograms() == piece.kilograms() - loss
  }
}
