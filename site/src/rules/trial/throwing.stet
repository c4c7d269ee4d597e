// A throw, and the kick that it gives him.
part of trial

pub fn Trial.can_throw(self, index: Int) -> Bool {
  claim result == (@outcome is none and @pieces.get(index)?.place is some(:held))

  @outcome is none and 0 <= index < @pieces.size and @pieces[index].place is :held
}

// Lobs a piece at `target`. This does nothing unless he's riding, and has that piece in his arms.
pub fn Trial.throw(edit self, index: Int, target: Vector) {
  claim if not old @can_throw(index) { identical(self, old self) }

  // That piece leaves his hands, and no other moves.
  claim @pieces.size == old @pieces.size
  claim if old @can_throw(index) {
    identical(@pieces[index], Piece { ..old @pieces[index], place: @pieces[index].place })
      and @pieces[index].place is :flying(lobbed)
      and identical(lobbed.position, old @hands())
  }

  claim every other, piece in old @pieces { other == index or identical(@pieces[other], piece) }

  // He gets the whole kick of that very throw, and the rest of the world is as it was.
  claim if old @can_throw(index) and @pieces[index].place is :flying(lobbed) {
    kilograms = @pieces[index].kilograms()
    kick = unicycle.kick(lobbed.velocity.x, kilograms, weight.rolling_kilograms(@pieces))
    identical(@unicycle, Unicycle { ..old @unicycle, speed: old @unicycle.speed + kick })
  }

  claim if old @can_throw(index) { @first_throw == (old @first_throw else @tick) }

  // A backward kick is noted, unless he was already rolling back at over 1.20 m/s.
  spec was_too_fast = old @unicycle.speed < 0.0 and (old @unicycle).centimeters_per_second() > 120
  claim if @unicycle.speed < old @unicycle.speed and not was_too_fast {
    @last_kick == @tick
  } else {
    @last_kick == old @last_kick
  }

  claim identical(self, Trial {
    ..old self,
    pieces: @pieces,
    unicycle: @unicycle,
    first_throw: @first_throw,
    last_kick: @last_kick,
    events: @events,
  })

  if not @can_throw(index) { return }
  if @first_throw is none { @first_throw = @tick }
  position = @hands()
  velocity = flight.lob(position, target)
  @pieces[index].place = :flying(Flight { position, velocity })
  before = copy @unicycle
  @unicycle.speed += unicycle.kick(
    velocity.x,
    @pieces[index].kilograms(),
    weight.rolling_kilograms(@pieces),
  )
  @note_kick(before)
  @events.push(Event { happening: :threw, position })
}
