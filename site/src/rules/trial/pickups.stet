// He scoops up what hangs on the rope.
part of trial

// How near a hanging piece has to be for him to scoop it up, in thousandths of the rope.
const reach = 12

// He picks up whatever hangs in his way, and shares his momentum with it.
fn Trial.scoop(edit self, index: Int) {
  proved require @outcome is none

  // He has no brakes, so his speed falls only by the ratio of the old rolling weight to the new.
  spec carried = weight.rolling_kilograms(old @pieces)
  claim if has_gained(old @pieces, @pieces) {
    share = F64(carried) / F64(carried + @pieces[index].kilograms())
    identical(@unicycle, Unicycle { ..old @unicycle, speed: old @unicycle.speed * share })
  } else {
    identical(self, old self)
  }

  claim have_moved(old @pieces, @pieces, false)

  :rope(spot) = @pieces[index].place else return
  if (spot - spot_at(@unicycle.along)).abs() > reach { return }
  before = weight.rolling_kilograms(@pieces)
  @pieces[index].place = :held
  @unicycle.speed *= F64(before) / F64(weight.rolling_kilograms(@pieces))
  @events.push(Event { happening: :scooped, position: @foot() })
}

// Whether he holds something that he didn't before.
spec fn has_gained(before: [Piece], after: [Piece]) -> Bool {
  any index in 0..min(before.size, after.size) {
    before[index].place is not :held and after[index].place is :held
  }
}
