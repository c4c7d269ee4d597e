// The state of play.
import ./rules/crossings { Crossing }
import ./rules/trial { Trial }
import ./rules/vector { Vector }

pub var crossing = Crossing.first_principles
pub var trial = Trial(Crossing.first_principles.setup())

// The piece that he'll throw next.
pub var chosen: Int? = 0

pub fn restart() {
  @trial = Trial(@crossing.setup())
  @chosen = 0
}

pub fn choose(index: Int) {
  if @trial.can_throw(index) { @chosen = index }
}

pub fn throw(target: Vector) {
  index = @chosen else return
  @trial.throw(index, target)
  refill_hands()
}

// Moves the game on by one tick.
pub fn step() {
  @trial.step()
  refill_hands()
}

// A choice stands for as long as it can, so scooping something up doesn't spoil the player's aim.
fn refill_hands() {
  if @chosen is some(index) and @trial.can_throw(index) { return }
  @chosen = if @trial.outcome is none {
    @trial.pieces.find_where(piece => piece.place is :held)
  } else {
    none
  }
}
