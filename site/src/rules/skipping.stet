// Skipping the part of a trial in which the player can only watch.
import ./notebook { Tracing }
import ./trial { Trial }

pub fn can_skip(trial: Trial) -> Bool {
  trial.outcome is none and not trial.pieces.any(piece => piece.place is :held)
}

// Runs a trial on until it ends, or he picks something up and the player has a throw to make. Only
// the last tick's events are left, so nothing that's skipped is heard.
pub fn skip(edit trial: Trial, edit tracing: Tracing) {
  while can_skip(trial) {
    _ = trial.take_events()
    trial.step()
    tracing.follow(trial)
  }
}
