// Ice melts from the first throw until the trial ends.
part of trial

// How long ice takes to lose a kilogram.
const melting_ticks = sheet.ticks_per_second / 2

pub fn Trial.is_melting(self) -> Bool { @first_throw is not none and @outcome is none }

fn Trial.melt(edit self) {
  spec is_thaw =
    old @outcome is none and old @first_throw is some(start) and (old @tick - start) % 90 == 0
  claim identical(self, Trial { ..old self, pieces: @pieces }) and @pieces.size == old @pieces.size
  claim every index, piece in old @pieces {
    identical(@pieces[index], if is_thaw and piece.can_melt() { piece.thawed() } else { piece })
  }

  start = @first_throw else return
  if @outcome is not none or (@tick - start) % melting_ticks != 0 { return }
  for index in 0..@pieces.size {
    if @pieces[index].can_melt() { @pieces[index] = @pieces[index].thawed() }
  }
}
