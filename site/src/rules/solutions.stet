// A worked solution for each crossing. The tests replay them, and so does the page for a player
// who's stuck.
import ./crossings { Crossing }
import ./remarks { Grade }
import ./sheet
import ./trial { Outcome, Trial }
import ./vector { Vector }

pub data Throw { tick: Int, index: Int, target: Vector }

pub fn solution(crossing: Crossing) -> List<Throw> {
  match crossing {
    :first_principles => [at(1.5, 0, 1075, 430), at(7.8, 1, 175, 460), at(9.2, 2, 175, 440)]
    :stiff_breeze => [
      at(1.5, 0, 1105, 430), at(7.8, 1, 220, 460), at(8.9, 2, 273, 440), at(10.0, 3, 325, 440),
    ]
    :kettles => [
      at(1.5, 0, 1090, 440), at(2.4, 2, 770, 470), at(7.6, 1, 205, 460), at(10.5, 2, 265, 450),
    ]
    :gusts => [
      at(1.5, 0, 1015, 430), at(2.6, 3, 1105, 430), at(11.5, 1, 235, 460), at(12.7, 2, 55, 440),
      at(14.0, 4, 138, 440),
    ]
    :errata => [
      at(1.5, 0, 963, 270), at(8.8, 1, 160, 460), at(10.0, 2, 183, 430), at(11.0, 3, 198, 430),
    ]
    :hot_air => [
      at(1.5, 0, 1030, 430), at(2.7, 4, 925, 430), at(8.4, 3, 115, 470), at(9.9, 1, 175, 450),
      at(11.2, 2, 190, 440),
    ]
    :one_magnet => [at(1.5, 0, 835, 479), at(15.3, 0, 688, 505)]
    :peer_review => [
      at(1.5, 0, 1060, 450), at(8.7, 1, 123, 450), at(9.7, 2, 168, 440), at(10.7, 3, 183, 430),
      at(11.7, 4, 93, 430),
    ]
    :publish => [
      at(1.5, 0, 1038, 380), at(2.3, 3, 1060, 390), at(6.8, 1, 175, 390), at(8.4, 2, 183, 380),
      at(9.6, 4, 333, 380),
    ]
    :diminishing_returns => [at(1.5, 0, 1085, 420), at(12.3, 1, 205, 410), at(13.4, 2, 215, 400)]
    :spring_term => [at(1.5, 1, 1075, 440), at(2.7, 0, 1060, 430)]
    :reverse_engineering => [at(1.5, 0, 190, 530), at(17.4, 2, 170, 450), at(18.8, 1, 185, 430)]
    :resubmission => [
      at(1.5, 1, 1045, 440), at(2.7, 0, 1060, 430), at(7.7, 2, 1055, 510), at(13.8, 3, 190, 450),
    ]
    :deadline => [at(2.0, 0, 1080, 410), at(13.8, 2, 215, 400), at(14.8, 1, 225, 380)]
    :thin_ice => [
      at(1.5, 1, 185, 500), at(16.7, 2, 215, 360), at(18.3, 0, 185, 330), at(19.4, 3, 115, 320),
    ]
  }
}

// The piece at `index` is thrown at a point on the sheet, this long after the start.
pub fn at(seconds: F64, index: Int, x: Int, y: Int) -> Throw {
  tick = (seconds * F64(sheet.ticks_per_second)).round().to_int_clamped()
  Throw { tick, index, target: Vector(F64(x), F64(y)) }
}

// Moves a trial on by one tick, having made any throw that's due.
pub fn follow(edit trial: Trial, throws: [Throw]) {
  for throw in throws {
    if throw.tick == trial.tick { trial.throw(throw.index, throw.target) }
  }

  trial.step()
}

pub fn replay(crossing: Crossing, throws: [Throw]) -> Trial {
  var trial = Trial(crossing.setup())
  while trial.outcome is none and trial.tick < 90 * 180 { follow(edit trial, throws) }
  trial
}

// `throws_made` leaves out any throw that came after the end, or of a piece that he didn't hold.
data Rehearsal { throws: List<Throw>, throws_made: Int, outcome: Outcome?, grade: Grade? }

fn rehearse(crossing: Crossing, throws: [Throw]) -> Rehearsal {
  var trial = replay(crossing, throws)
  throws_made = trial.take_events().count(event => event.happening is :threw)
  Rehearsal { throws, throws_made, outcome: trial.outcome, grade: remarks.grade(trial) }
}

// The compiler plays each solution through, so a build can't have a crossing that's impossible.
const rehearsals = Crossing.all.map(crossing => rehearse(crossing, solution(crossing)))

// Every crossing can be finished gently with the objects supplied, and for an A+.
claim rehearsals.size == Crossing.all.size
claim every played in rehearsals { played.outcome is some(:arrived(_)) }
claim every played in rehearsals { played.grade is some(:distinction) }

// A player could make each of those throws. He holds the piece, the target is on the sheet, and
// there are three quarters of a second in which to choose and aim.
claim every played in rehearsals { played.throws_made == played.throws.size }

claim every played in rehearsals {
  every throw in played.throws {
    0.0 <= throw.target.x <= sheet.width and 0.0 <= throw.target.y <= sheet.height
  }
}

claim every played in rehearsals {
  every index, throw in played.throws {
    previous = if index == 0 { 0 } else { played.throws[index - 1].tick }
    4 * (throw.tick - previous) >= 3 * sheet.ticks_per_second
  }
}
