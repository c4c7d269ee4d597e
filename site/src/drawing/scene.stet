// All that moves in a trial, drawn from back to front.
import browser
import ../rules/equipment { Piece, Side }
import ../rules/notebook { Ghost }
import ../rules/trial { Trial }
import ../rules/unicycle { peg, speed_text }
import ../rules/vector { Vector }
import ./air
import ./annotations
import ./balloons
import ./ending { Ending }
import ./ghosts
import ./ink { Pen }
import ./lettering
import ./pieces
import ./professor { Riding }

// `chosen` is the piece that he'll throw next.
pub fn draw(pen: Pen, trial: Trial, chosen: Int?, finale: Ending?, failures: [Ghost]) {
  air.draw(pen, trial)
  annotations.draw(pen, trial)
  balloons.draw_rope(pen, trial)
  for side in Side.all { balloons.draw_back(pen, trial, side) }
  if finale is some(ended) and not trial.has_fallen() { ending.draw_arrival(pen, trial, ended) }
  for side in Side.all { balloons.draw_basket(pen, trial, side) }
  if finale is some(ended) and trial.has_fallen() {
    ghosts.uncover_captions(pen, failures)
    ending.draw_fall(pen, ended)
  }

  if trial.outcome is none {
    draw_rider(pen, trial, chosen)
    draw_speed(pen, trial)
  }

  draw_flying(pen, trial)
}

// The chosen piece is in his hands, and the rest are piled on it.
fn stack(trial: Trial, chosen: Int?) -> List<Piece> {
  var pile = List<Piece>()
  for index, piece in trial.pieces {
    if piece.place is :held {
      pile.insert(if chosen == index { 0 } else { pile.size }, piece)
    }
  }

  pile
}

fn draw_rider(pen: Pen, trial: Trial, chosen: Int?) {
  riding = Riding {
    stack: stack(trial, chosen),
    mood: if trial.unicycle.is_too_fast() { :alarmed } else { :calm },
    speed: trial.unicycle.speed,
    distance: (trial.unicycle.along - peg) * trial.rope().span(),
    seconds: trial.seconds(),
  }

  lean = 0.025 * (riding.seconds * 3.1).sin() - (riding.speed / 1100.0).clamp(-0.15, 0.15)
  ink.placed(pen, trial.foot(), turn: lean, () => professor.draw_riding(pen, trial, riding))
}

// His velocity is marked as it would be in a textbook, and in red once it's too fast to arrive at.
fn draw_speed(pen: Pen, trial: Trial) {
  speed = trial.unicycle.centimeters_per_second()
  if speed < 5 { return }
  color = if trial.unicycle.is_too_fast() { ink.red } else { ink.green }
  middle = trial.foot() + Vector(0.0, 36.0)
  half = Vector(trial.unicycle.speed / 2.0, 0.0)
  ink.choose(pen, color, width: 3.0)
  ink.arrow(pen, middle - half, middle + half)
  lettering.center(pen, speed_text(speed), middle + Vector(0.0, 40.0), 22.0, color)
}

fn draw_flying(pen: Pen, trial: Trial) {
  for piece in trial.pieces {
    :flying(flight) = piece.place else continue
    ink.placed(pen, flight.position, turn: flight.turn, () => pieces.draw(pen, piece))
    pieces.draw_drips(pen, trial, piece, flight.position + Vector(0.0, 15.0 * pieces.size(piece)))
  }
}
