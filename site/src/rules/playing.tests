// How the tests set a trial up and play it, with no page. Times are in seconds. A throw is written
// with `solutions.at`, and `solutions.replay` plays a list of them to the end of a trial.
import ./crossings { Crossing }
import ./equipment { Kind, Piece, Side }
import ./remarks
import ./solutions { Throw, follow, solution }
import ./trial { Setup, Trial }
import ./vector { Vector }
import ./weather { Weather }

// Whatever is thrown here falls off the sheet.
pub const overboard = Vector(560.0, 700.0)

pub fn holding(kinds: [Kind], weather: Weather = Weather {}) -> Trial {
  Trial(Setup { pieces: kinds.map(kind => Piece { kind }), weather })
}

// A crossing, just as the last of these throws is made.
pub fn after(crossing: Crossing, throws: [Throw]) -> Trial {
  var trial = Trial(crossing.setup())
  play(edit trial, throws)
  trial
}

// A crossing's worked example, part of the way through.
pub fn example_at(crossing: Crossing, seconds: F64) -> Trial {
  var trial = Trial(crossing.setup())
  run_to(edit trial, seconds, throws: solution(crossing))
  trial
}

// Makes each throw at its time, and stops at the last.
pub fn play(edit trial: Trial, throws: [Throw]) {
  for throw in throws {
    while trial.tick < throw.tick { trial.step() }
    trial.throw(throw.index, throw.target)
  }
}

pub fn throw_to(edit trial: Trial, index: Int, side: Side) {
  trial.throw(index, trial.rig.balloon(side).rim)
}

// Plays on until this long after the start, making any throws that come before then.
pub fn run_to(edit trial: Trial, seconds: F64, throws: [Throw] = []) {
  while F64(trial.tick) < (seconds * 180.0).round() { follow(edit trial, throws) }
}

pub fn run_out(edit trial: Trial) {
  while trial.outcome is none { trial.step() }
}

// Plays on until a piece next takes off or lands.
pub fn run_to_change(edit trial: Trial, index: Int) {
  was_flying = trial.pieces[index].place is :flying(_)
  while (trial.pieces[index].place is :flying(_)) == was_flying { trial.step() }
}

// The trial once all that's in the air has come down.
pub fn settled(take trial: Trial) -> Trial {
  while trial.pieces.any(piece => piece.place is :flying(_)) { trial.step() }
  trial
}

pub fn loads(trial: Trial) -> (Int, Int) { (trial.kilograms_on(:near), trial.kilograms_on(:far)) }

// Whether the trial has run for this long, give or take a tenth of a second.
pub fn is_about(trial: Trial, seconds: F64) -> Bool { (trial.seconds() - seconds).abs() <= 0.1 }

// Whether he has earned this mark, at this many centimeters a second, give or take two.
pub fn arrives_at(trial: Trial, speed: Int, mark: Str) -> Bool {
  trial.outcome is some(:arrived(arrival))
    and (arrival - speed).abs() <= 2
    and remarks.grade(trial)?.mark == mark
}
