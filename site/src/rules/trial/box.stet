// A jack-in-the-box counts down in one basket, and then springs at the other.
part of trial

// Whether a piece is a box that will spring, unless the trial ends first.
pub fn Trial.is_waiting(self, piece: Piece) -> Bool { @outcome is none and piece.is_wound() }

fn Trial.count_down(edit self) {
  claim identical(self, Trial { ..old self, pieces: @pieces, events: @events })
  claim @pieces.size == old @pieces.size and every index, piece in old @pieces {
    identical(@pieces[index], if piece.is_wound() { unwound(piece, @rig) } else { piece })
  }

  for index in 0..@pieces.size {
    if not @pieces[index].is_wound() { continue }
    if @pieces[index].countdown > 0 { @pieces[index].countdown -= 1 } else { @spring(index) }
  }
}

fn Trial.spring(edit self, index: Int) {
  :basket(side) = @pieces[index].place else return
  position = @rig.balloon(side).rim
  velocity = flight.lob(position, @rig.balloon(opposite(side)).rim)
  @pieces[index].place = :flying(Flight { position, velocity, is_spring: true })
  @pieces[index].sprang_from = side
  @events.push(Event { happening: :sprang, position })
}

// A box's countdown runs from its landing, and it springs when that's over, unless the trial is.
spec fn springs_on_time(before: Trial, now: Trial) -> Bool {
  is_over = before.outcome is not none or now.outcome is some(:bonked(_))
  every index, piece in before.pieces {
    after = now.pieces[index]
    if is_unsprung(piece) {
      identical(after, if is_over { piece } else { unwound(piece, now.rig) })
    } else {
      after.countdown == piece.countdown
        or (piece.place is :flying(_)
          and is_unsprung(after)
          and after.countdown == piece.countdown - 1)
    }
  }
}

spec fn never_springs_early(before: Trial, now: Trial) -> Bool {
  every index, piece in before.pieces {
    piece.countdown <= 0 or now.pieces[index].sprang_from == piece.sprang_from
  }
}

spec fn is_unsprung(piece: Piece) -> Bool {
  piece.kind is :jack_in_the_box and piece.place is :basket(_) and piece.sprang_from is none
}

// A waiting box, one tick on. It springs from the middle of its rim at the middle of the other.
spec fn unwound(box: Piece, rig: Rig) -> Piece {
  if box.countdown > 0 { return Piece { ..box, countdown: box.countdown - 1 } }
  (side, other) = if box.place is :basket(:near) {
    (Side.near, Side.far)
  } else {
    (Side.far, Side.near)
  }

  position = rig.balloon(side).rim
  velocity = flight.lob(position, rig.balloon(other).rim)
  Piece { ..box, place: :flying(Flight { position, velocity, is_spring: true }), sprang_from: side }
}
