// How a trial ends.
part of trial

fn Trial.verdict(self, is_stranded: Bool) -> Outcome? {
  claim result is not some(:bonked(_))
  claim (result is some(:burst)) == (@rig.burst is not none)
  claim if result is none | some(:stranded) { (result is none) != is_stranded }
  claim if result is none | some(:arrived(_)) and @unicycle.along <= 0.25 {
    @unicycle.centimeters_per_second() <= 120
  }

  if @rig.burst is not none { return Outcome.burst }
  if @unicycle.along >= 1.0 {
    speed = @unicycle.centimeters_per_second()
    return if @unicycle.is_too_fast() { Outcome.crashed(speed) } else { Outcome.arrived(speed) }
  }

  if @unicycle.along <= peg and @unicycle.is_too_fast() { return Outcome.rolled_back }
  if is_stranded { return Outcome.stranded }
  none
}

fn Trial.finish(edit self, outcome: Outcome) {
  proved require is_fair(outcome, @unicycle)
  claim @outcome == (old @outcome else outcome)
  claim identical(self, Trial { ..old self, outcome: @outcome, pieces: @pieces, events: @events })
  claim if not @has_fallen() or every piece in old @pieces { piece.place is not :held } {
    identical(@pieces, old @pieces)
  }

  claim have_moved(old @pieces, @pieces, @has_fallen())
  claim every index, piece in old @pieces {
    piece.place is :held or identical(@pieces[index], piece)
  }

  if @outcome is not none { return }
  position = @hands()
  @events.push(Event { happening: :ended(outcome), position: @foot() })
  @outcome = outcome
  if not @has_fallen() { return }

  // The stack scatters as he falls.
  for index in 0..@pieces.size {
    velocity = Vector(@unicycle.speed + 110.0 * F64(index % 3 - 1), -200.0 - 40.0 * F64(index))
    if @pieces[index].place is :held {
      @pieces[index].place = :flying(Flight { position, velocity })
    }
  }
}

// He arrives or crashes only at the far basket, and which it is depends on his real speed. He only
// rolls back over the peg if he's too fast for it.
spec fn is_fair(outcome: Outcome, wheel: Unicycle) -> Bool {
  match outcome {
    :arrived(speed) =>
      wheel.along >= 1.0 and speed == wheel.centimeters_per_second() and speed <= 120
    :crashed(speed) =>
      wheel.along >= 1.0 and speed == wheel.centimeters_per_second() and speed > 120
    :rolled_back => wheel.along <= 0.25 and wheel.centimeters_per_second() > 120
    else => true
  }
}

// He never rides on or arrives with either balloon on the spikes, and only such a balloon bursts.
spec fn is_spiked_fairly(now: Trial) -> Bool {
  match now.outcome {
    some(:burst) => now.rig.burst is some(side) and now.rig.is_on_spikes(side)
    some(:bonked(_)) => true
    else => not now.rig.is_on_spikes(:near) and not now.rig.is_on_spikes(:far)
  }
}

// Only something in the air can hit him.
spec fn is_hit_fairly(before: Trial, now: Trial) -> Bool {
  is_hit = before.outcome is none and now.outcome is some(:bonked(_))
  not is_hit or any piece in before.pieces { piece.place is :flying(_) }
}
