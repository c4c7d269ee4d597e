// What the professor writes about a trial, and the mark that it earns.
import json { Json }
import ./sheet
import ./trial { Outcome, Trial }
import ./unicycle { speed_text }

// An arrival at this many centimeters a second or fewer earns a better mark.
pub const graceful_speed = 90

// A kick is to blame if he goes over the peg within this long.
const kick_ticks = sheet.ticks_per_second / 2

pub table Grade | mark: Str {
  pass          | "B"
  merit         | "A"
  distinction   | "A+"
}

pub Grade is Json

// Something that's still in the air as he arrives counts as lost.
fn lost_count(trial: Trial) -> Int {
  trial.pieces.count(piece => piece.place is :lost | :flying(_))
}

pub fn grade(trial: Trial) -> Grade? {
  // Only an arrival is graded. It's a B, and a mark better each for grace and for a full set.
  claim if trial.outcome is some(:arrived(speed)) {
    is_complete = every piece in trial.pieces {
      piece.place is :held | :basket(_) | :rope(_) | :melted
    }

    result is some(earned)
      and (earned == :distinction) == (speed <= 90 and is_complete)
      and (earned == :pass) == (speed > 90 and not is_complete)
  } else {
    result is none
  }

  some(:arrived(speed)) = trial.outcome else return none
  match (speed <= graceful_speed, lost_count(trial) == 0) {
    (true, true) => Grade.distinction
    (false, false) => Grade.pass
    else => Grade.merit
  }
}

const crash_remarks: List<Text> = ["Basket unamused.", "Invent brakes.", "Overshot the conclusion."]

// A trial that has no outcome was given up.
pub fn note(number: Int, trial: Trial) -> Text { "Trial {number}: {remark(number, trial)}" }

pub fn remark(number: Int, trial: Trial) -> Text {
  match trial.outcome {
    some(:arrived(speed)) => "arrived at {speed_text(speed)}."
    some(:crashed(speed)) =>
      "{speed_text(speed)}. {crash_remarks[number.floor_mod(crash_remarks.size)]}"
    some(:rolled_back) => "went the wrong way."
    some(:bonked(kind)) => "{kind.noun()} returned."
    some(:burst) => "binding confirmed sharp."
    some(:stranded) => why_stranded(trial)
    none => "abandoned for tea."
  }
}

fn why_stranded(trial: Trial) -> Text {
  lost = trial.pieces.filter(piece => piece.place is :lost)
  heaviest = lost.max_by(piece => piece.kilograms()) else return "hill remained uphill."
  "{heaviest.kind.noun()} mislaid."
}

const advice_on_kick =
  "That throw kicked him over the peg. Throw while he's leaning on it, or once he's well clear."

// Call this on the tick that the trial ends.
pub fn advice(trial: Trial) -> Text {
  // A kick is blamed whenever he goes over the peg within half a second of it, and only then.
  spec is_over_peg = trial.outcome is some(:rolled_back)
  claim (result == advice_on_kick)
    == (is_over_peg and trial.last_kick is some(tick) and trial.tick - tick <= 90)

  // Weight behind him is never blamed for that when none went there.
  claim if is_over_peg and not trial.has_had_weight_behind { not result.contains("behind") }

  outcome = trial.outcome else return ""
  if outcome is :rolled_back and was_just_kicked(trial) { return advice_on_kick }
  if advice_on_box(trial, outcome) is some(words) { return words }
  if advice_on_ice(trial, outcome) is some(words) { return words }
  has_lost = has_missed(trial)
  airborne = trial.pieces.first_where(piece => piece.place is :flying(_))
  match outcome {
    :arrived(speed) if speed > graceful_speed =>
      "For an A+, arrive at {speed_text(graceful_speed)} or less with all the equipment aboard."
    :arrived(_) if has_lost => "For an A+, do it again with all the equipment aboard."
    :arrived(_) if airborne is some(piece) =>
      "The {piece.kind.noun()} was still in the air. For an A+, land everything before he arrives."
    :arrived(_) => "Not a ripple in the tea, and nothing lost."
    :crashed(_) => "He can only stop from {speed_text(unicycle.gentle_speed)}. Get more weight behind him, and sooner."
    :rolled_back if trial.has_had_weight_behind =>
      "Too much weight went behind him too soon. Let him roll further first."
    :rolled_back => "Too little weight stayed ahead of him. Keep more there until the middle."
    :bonked(_) => "What goes up comes down. See where the dots end before you let go."
    :burst if has_lost => "Every miss lightens the balloons. Keep the equipment aboard."
    :burst => "A balloon rises as weight leaves it, even for the other side. Keep some on each."
    :stranded => "There's nothing left to throw, and it's still uphill. Keep more weight ahead of him until the middle."
  }
}

fn was_just_kicked(trial: Trial) -> Bool {
  trial.last_kick is some(tick) and trial.tick - tick <= kick_ticks
}

// After a spring, the weight isn't where it was thrown, so the usual advice would mislead.
fn advice_on_box(trial: Trial, outcome: Outcome) -> Text? {
  box = try trial.pieces.first_where(piece => piece.sprang_from is not none)
  match (outcome, try box.sprang_from) {
    (:bonked(:jack_in_the_box), _) =>
      "The box sprang at him. See where the hollow dots go before you let go."
    (:crashed(_), :near) => "He can only stop from {speed_text(unicycle.gentle_speed)}. The box didn't stay behind him, so get weight there that will."
    (:rolled_back | :stranded, :far) =>
      "The box didn't stay ahead of him. Get more weight there before it springs."
    else => none
  }
}

fn advice_on_ice(trial: Trial, outcome: Outcome) -> Text? {
  if not has_thawed(trial) { return none }
  ice = try trial.pieces.first_where(piece => piece.kind is :ice)
  match (outcome, ice.place) {
    (:crashed(_), :basket(:near)) => "He can only stop from {speed_text(unicycle.gentle_speed)}. Ice brakes less as it melts, so get more weight behind him."
    (:rolled_back, :basket(:far)) if trial.has_had_weight_behind =>
      "Ice pulls less as it melts. Let him roll further before any weight goes behind him."
    (:stranded, _) =>
      "The ice is gone, and it's still uphill. Keep more weight ahead of him, of a kind that lasts."
    (:burst, _) if has_missed(trial) =>
      "Melting and misses both lighten the balloons. Keep the equipment aboard, and don't dawdle."
    (:burst, _) =>
      "A balloon rises as ice melts, or as weight leaves it. Keep some on each, and don't dawdle."
    else => none
  }
}

fn has_missed(trial: Trial) -> Bool { trial.pieces.any(piece => piece.place is :lost) }

// Whether some ice has melted, leaving out any that's lying where it missed.
fn has_thawed(trial: Trial) -> Bool {
  trial.pieces.any(
    piece => piece.kilograms_melted > 0 and not (piece.place is :lost and piece.can_melt())
  )
}
