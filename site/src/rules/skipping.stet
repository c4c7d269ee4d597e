// Skipping the part of a trial in which the player can only watch.
import ./notebook { Tracing }
import ./trial { Trial }

pub fn can_skip(trial: Trial) -> Bool {
  // It's offered just while the trial is running and his arms are empty.
  claim result
    == (trial.outcome is none and every piece in trial.pieces { piece.place is not :held })

  trial.outcome is none and not trial.pieces.any(piece => piece.place is :held)
}

// Runs a trial on until it ends, or he picks something up and the player has a throw to make. Only
// the last tick's events are left, so nothing that's skipped is heard.
pub fn skip(edit trial: Trial, edit tracing: Tracing) {
  // The trial, its events and its tracing are just as they'd be after watching for that long.
  spec start = (old trial, old tracing)
  claim identical((trial, tracing), watched(start, trial.tick - old trial.tick))

  // It goes on to the end or to a pickup, and not a tick further.
  claim trial.outcome is not none or any piece in trial.pieces { piece.place is :held }
  claim every passed in 0..trial.tick - old trial.tick { watched(start, passed).0.outcome is none }

  // It never costs the player a chance to throw.
  claim every passed in 0..trial.tick - old trial.tick {
    every index: Int { not watched(start, passed).0.can_throw(index) }
  }

  while can_skip(trial) {
    invariant trial.tick >= old trial.tick
    invariant identical((trial, tracing), watched(start, trial.tick - old trial.tick))

    _ = trial.take_events()
    trial.step()
    tracing.follow(trial)
  }
}

// A trial and its tracing after some ticks with no throws. A tick that panicked would stop it.
spec fn watched(start: (Trial, Tracing), ticks: Int) -> (Trial, Tracing) {
  if ticks <= 0 { return start }
  before = watched(start, ticks - 1)
  after_tick(before.0, before.1) else before
}

// The page has heard one tick's events before it makes the next. To a proof, this is none if the
// tick panics.
fn after_tick(take trial: Trial, take tracing: Tracing) -> (Trial, Tracing)? {
  _ = trial.take_events()
  trial.step()
  tracing.follow(trial)
  (trial, tracing)
}
