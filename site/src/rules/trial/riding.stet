// He rolls along the rope, with no brakes.
part of trial

// The professor's part of a tick, once the balloons and the equipment have had theirs.
fn Trial.ride(edit self) {
  proved require @outcome is none
  claim have_moved(old @pieces, @pieces, @has_fallen())
  claim every index, piece in old @pieces {
    piece.place is :held | :rope(_) or identical(@pieces[index], piece)
  }

  claim @tick == old @tick and @first_throw == old @first_throw
  claim identical(@rig.heights(), (old @rig).heights())
  claim every side: Side { identical(@rig.balloon(side), (old @rig).balloon(side)) }
  claim @outcome is not some(:bonked(_)) and (not (@unicycle.along >= 1.0) or @outcome is not none)
  claim is_spiked_fairly(self)
  claim if @outcome is none | some(:arrived(_)) and not has_gained(old @pieces, @pieces) {
    is_unbraked(old @unicycle, @unicycle, @rig.rope(@pieces, old @unicycle.along))
  }

  claim if @outcome is none | some(:stranded) { has_waited(old @idle_ticks, old @rounds, self) }

  @rig.prick()
  @unicycle.roll(@rope())
  spec moved = self
  for index in 0..@pieces.size {
    invariant have_moved(old @pieces, @pieces, false)
    invariant every other, piece in old @pieces {
      piece.place is :rope(_) or identical(@pieces[other], piece)
    }

    invariant identical(self, moved) or has_gained(old @pieces, @pieces)

    @scoop(index)
  }

  @unicycle.meet_peg()
  is_stranded = @wait()
  if @verdict(is_stranded) is some(outcome) { @finish(outcome) }
}

// He has no brakes, even as he arrives. Unless he scoops something up, he just rolls on the rope
// as all its weights have dented it.
spec fn rolls_without_brakes(before: Trial, now: Trial) -> Bool {
  is_riding = before.outcome is none and now.outcome is none | some(:arrived(_))
  not is_riding
    or has_gained(before.pieces, now.pieces)
    or is_unbraked(before.unicycle, now.unicycle, now.rig.rope(now.pieces, before.unicycle.along))
}

// Only the peg stops him, and only from a gentle speed.
spec fn is_unbraked(before: Unicycle, after: Unicycle, rope: Rope) -> Bool {
  wheel = rolled(before, rope)
  if wheel.along <= 0.25 {
    wheel.centimeters_per_second() <= 120 and identical(after, Unicycle { ..wheel, speed: 0.0 })
  } else {
    identical(after, wheel)
  }
}

spec fn rolled(before: Unicycle, rope: Rope) -> Unicycle {
  var wheel = before
  wheel.roll(rope)
  wheel
}
