// When he has nothing left to throw, and more waiting would get him nowhere.
part of trial

// How long he waits at the peg with empty hands before he admits defeat.
const patience_ticks = 3 * sheet.ticks_per_second

// Returns true once he has nothing to throw, and more waiting would get him nowhere. On a way
// that's almost level he can rock or rest just off the peg, and since the weather repeats, he
// always would.
fn Trial.wait(edit self) -> Bool {
  if @pieces.any(may_yet_help) {
    @idle_ticks = 0
    @rounds.clear()
    return false
  }

  @idle_ticks = if @unicycle.along <= peg { @idle_ticks + 1 } else { 0 }
  if @tick % cycle_ticks == 0 {
    if @rounds.any(wheel => wheel.is_like(@unicycle)) { return true }
    @rounds.push(@unicycle)
  }

  @idle_ticks >= patience_ticks
}

// Whether he can throw a piece, or it will shift the balance by itself.
fn may_yet_help(piece: Piece) -> Bool {
  match piece.place {
    :held | :flying(_) => true
    :basket(_) | :rope(_) => piece.kind is :ice or piece.is_wound()
    :lost | :melted => false
  }
}

// He's stranded just when he has nothing to wait for, and has waited long enough.
spec fn is_stranded_fairly(before: Trial, now: Trial) -> Bool {
  is_waiting_or_stranded = before.outcome is none and now.outcome is none | some(:stranded)
  not is_waiting_or_stranded or has_waited(before.idle_ticks, before.rounds, now)
}

// He's stranded only with nothing held or in the air, no ice aboard and no box waiting. That's
// after three unbroken seconds at the peg, or when the weather comes round and finds him just as it
// did before. `idle_ticks` and `rounds` are as they were a tick ago.
spec fn has_waited(idle_ticks: Int, rounds: [Unicycle], now: Trial) -> Bool {
  has_nothing = every piece in now.pieces {
    piece.place is :lost | :melted
      or (piece.place is :basket(_) | :rope(_)
        and piece.kind is not :ice
        and not is_unsprung(piece))
  }

  waited = if now.unicycle.along <= 0.25 and has_nothing { idle_ticks + 1 } else { 0 }
  is_new_round = now.tick % (12 * 180) == 0
  is_in_rut = has_nothing and is_new_round and any wheel in rounds { wheel.is_like(now.unicycle) }
  noted: [Unicycle] = if is_new_round and not is_in_rut { [now.unicycle] } else { [] }
  now.idle_ticks == waited
    and (now.outcome is some(:stranded)) == (waited >= 3 * 180 or is_in_rut)
    and if has_nothing { identical(now.rounds, rounds + noted) } else { now.rounds.is_empty() }
}
