// What a newcomer should do next on the first crossing.
import ./equipment { Side }
import ./trial { Trial }

pub table Tip | side: Side | words: Str {
  sink_far    | :far       | "Click to lob it in here!"
  sink_near   | :near      | "Now lob the rest back here!"
}

pub fn tip(trial: Trial) -> Tip? {
  if trial.outcome is not none or not trial.pieces.any(piece => piece.place is :held) {
    return none
  }

  if trial.unicycle.along > 0.36 { return Tip.sink_near }
  ahead = trial.pieces.filter(piece => piece.place is :basket(:far) | :flying(_))
  if ahead.sum(piece => piece.kilograms()) < 50 { Tip.sink_far } else { none }
}
