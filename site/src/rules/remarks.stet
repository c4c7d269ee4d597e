// What the professor writes about a trial, and the mark that it earns.
import json { Json }
import ./equipment { Kind, Place, Side }
import ./sheet
import ./trial { Trial }
import ./unicycle { gentle_speed, speed_text }

// An arrival at this many centimeters a second or fewer earns a better mark.
pub const graceful_speed = 90

// A kick is to blame if he goes over the peg within this long.
const kick_ticks = sheet.ticks_per_second / 2

pub table Grade | mark: Str {
  pass          | "B"
  merit         | "A"
  distinction   | "A+"
}

pub Grade is Json

// A piece that's still in the air as he arrives isn't lost, but it isn't aboard either.
fn is_all_aboard(trial: Trial) -> Bool {
  not trial.pieces.any(piece => piece.place is :lost | :flying(_))
}

pub fn grade(trial: Trial) -> Grade? {
  // Only an arrival is graded. It's a B, and a mark better each for grace and for a full set.
  claim if trial.outcome is some(:arrived(speed)) {
    is_complete = every piece in trial.pieces {
      piece.place is :held | :basket(_) | :rope(_) | :melted
    }

    result is some(earned)
      and (earned == :distinction) == (speed <= 90 and is_complete)
      and (earned == :pass) == (speed > 90 and not is_complete)
  } else {
    result is none
  }

  some(:arrived(speed)) = trial.outcome else return none
  match (speed <= graceful_speed, is_all_aboard(trial)) {
    (true, true) => Grade.distinction
    (false, false) => Grade.pass
    else => Grade.merit
  }
}

const crash_remarks: List<Text> = ["Basket unamused.", "Invent brakes.", "Overshot the conclusion."]

// A trial that has no outcome was given up.
pub fn note(number: Int, trial: Trial) -> Text { "Trial {number}: {remark(number, trial)}" }

pub fn remark(number: Int, trial: Trial) -> Text {
  match trial.outcome {
    some(:arrived(speed)) => "arrived at {speed_text(speed)}."
    some(:crashed(speed)) =>
      "{speed_text(speed)}. {crash_remarks[number.floor_mod(crash_remarks.size)]}"
    some(:rolled_back) => "went the wrong way."
    some(:bonked(kind)) => "{kind.noun()} returned."
    some(:burst) => "binding confirmed sharp."
    some(:stranded) => why_stranded(trial)
    none => "abandoned for tea."
  }
}

fn why_stranded(trial: Trial) -> Text {
  lost = trial.pieces.filter(piece => piece.place is :lost)
  heaviest = lost.max_by(piece => piece.kilograms()) else return "hill remained uphill."
  "{heaviest.kind.noun()} mislaid."
}

const advice_on_kick =
  "That throw kicked him over the peg. Throw while he's leaning on it, or once he's well clear."

const advice_on_box_ahead =
  "The box didn't stay ahead of him. Get more weight there before it springs."

// Call this on the tick that the trial ends. Each outcome has all of its advice in one function.
pub fn advice(trial: Trial) -> Text {
  // A kick is blamed whenever he goes over the peg within half a second of it, and only then.
  spec is_over_peg = trial.outcome is some(:rolled_back)
  claim (result == advice_on_kick)
    == (is_over_peg and trial.last_kick is some(tick) and trial.tick - tick <= 90)

  // Weight behind him is never blamed for that when none went there.
  claim if is_over_peg and not trial.has_had_weight_behind { not result.contains("behind") }

  match trial.outcome {
    some(:arrived(speed)) => advice_after_arrival(trial, speed)
    some(:crashed(_)) => "He can only stop from {speed_text(gentle_speed)}. {how_to_brake(trial)}"
    some(:rolled_back) => advice_after_peg(trial)
    some(:bonked(kind)) => advice_after_knock(trial, kind)
    some(:burst) => advice_after_burst(has_thawed(trial), has_missed(trial))
    some(:stranded) => advice_after_stranding(trial)
    none => ""
  }
}

fn advice_after_arrival(trial: Trial, speed: Int) -> Text {
  if speed > graceful_speed {
    "For an A+, arrive at {speed_text(graceful_speed)} or less with all the equipment aboard."
  } else if has_missed(trial) {
    "For an A+, do it again with all the equipment aboard."
  } else if trial.pieces.first_where(piece => piece.place is :flying(_)) is some(airborne) {
    "The {airborne.kind.noun()} was still in the air. For an A+, land everything before he arrives."
  } else {
    "Not a ripple in the tea, and nothing lost."
  }
}

fn how_to_brake(trial: Trial) -> Text {
  if box_sprang_from(trial) == Side.near {
    "The box didn't stay behind him, so get weight there that will."
  } else if has_ice_thawed_in(trial, :near) {
    "Ice brakes less as it melts, so get more weight behind him."
  } else {
    "Get more weight behind him, and sooner."
  }
}

fn advice_after_peg(trial: Trial) -> Text {
  if was_just_kicked(trial) {
    advice_on_kick
  } else if box_sprang_from(trial) == Side.far {
    advice_on_box_ahead
  } else if not trial.has_had_weight_behind {
    "Too little weight stayed ahead of him. Keep more there until the middle."
  } else if has_ice_thawed_in(trial, :far) {
    "Ice pulls less as it melts. Let him roll further before any weight goes behind him."
  } else {
    "Too much weight went behind him too soon. Let him roll further first."
  }
}

fn advice_after_knock(trial: Trial, kind: Kind) -> Text {
  if kind is :jack_in_the_box and box_sprang_from(trial) is not none {
    "The box sprang at him. See where the hollow dots go before you let go."
  } else {
    "What goes up comes down. See where the dots end before you let go."
  }
}

table advice_after_burst(after_thaw: Bool, after_miss: Bool) -> Text {
  true  | true  => "Melting and misses both lighten the balloons. Keep the equipment aboard, and don't dawdle."
  true  | false => "A balloon rises as ice melts, or as weight leaves it. Keep some on each, and don't dawdle."
  false | true  => "Every miss lightens the balloons. Keep the equipment aboard."
  false | false => "A balloon rises as weight leaves it, even for the other side. Keep some on each."
}

fn advice_after_stranding(trial: Trial) -> Text {
  if box_sprang_from(trial) == Side.far {
    advice_on_box_ahead
  } else if has_thawed(trial) {
    "The ice is gone, and it's still uphill. Keep more weight ahead of him, of a kind that lasts."
  } else {
    "There's nothing left to throw, and it's still uphill. Keep more weight ahead of him until the middle."
  }
}

fn was_just_kicked(trial: Trial) -> Bool {
  trial.last_kick is some(tick) and trial.tick - tick <= kick_ticks
}

fn has_missed(trial: Trial) -> Bool { trial.pieces.any(piece => piece.place is :lost) }

// After a spring, the weight isn't where it was thrown, so the usual advice would mislead.
fn box_sprang_from(trial: Trial) -> Side? {
  trial.pieces.first_where(piece => piece.sprang_from is not none)?.sprang_from
}

// Whether some ice has melted, leaving out any that's lying where it missed.
fn has_thawed(trial: Trial) -> Bool {
  trial.pieces.any(
    piece => piece.kilograms_melted > 0 and not (piece.place is :lost and piece.can_melt())
  )
}

fn has_ice_thawed_in(trial: Trial, side: Side) -> Bool {
  has_thawed(trial)
    and trial.pieces.first_where(piece => piece.kind is :ice)?.place == Place.basket(side)
}
