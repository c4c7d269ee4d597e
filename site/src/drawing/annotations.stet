// Warnings and tips, marked on the scene as they would be on a diagram.
import browser
import ../rules/coaching { Tip }
import ../rules/equipment { Side }
import ../rules/rig { Balloon }
import ../rules/sheet
import ../rules/trial { Trial }
import ../rules/unicycle { gentle_speed, speed_text }
import ../rules/vector { Vector }
import ./ink { Pen, filled, line }
import ./lettering

const worrying_headroom = 70.0

pub fn draw(pen: Pen, trial: Trial) {
  // The sign hangs just where a crash leaves its ghost.
  if trial.has_fallen() { return }
  draw_speed_limit(pen, trial.rig.balloon(:far))
  if trial.outcome is not none { return }
  for side in Side.all { draw_headroom(pen, trial.rig.balloon(side), side) }
}

fn draw_speed_limit(pen: Pen, far: Balloon) {
  ink.placed(pen, far.rim + Vector(112.0, -20.0), turn: 0.1, () => {
    ink.paint(pen, [line("M-58 32L-30 20"), filled(ink.white, "M-46 -24H46V22H-46Z")])
    lettering.center(pen, "LIMIT", Vector(0.0, -6.0), 14.0, ink.red)
    lettering.center(pen, speed_text(gentle_speed), Vector(0.0, 14.0), 17.0, ink.blue)
  })
}

fn draw_headroom(pen: Pen, balloon: Balloon, side: Side) {
  room = max(balloon.headroom(), 0.0)
  top = Vector(balloon.envelope.x, sheet.spike_tips)
  beside = top + Vector(if side == :near { -112.0 } else { 112.0 }, 30.0)
  ink.faintly(pen, (worrying_headroom - room) / 15.0, () => {
    ink.choose(pen, ink.red)
    ink.arrow(pen, top + Vector(0.0, room), top)
    lettering.center(
      pen,
      "{(room / sheet.units_per_meter).to_fixed(1)} m to spare",
      beside,
      18.0,
      ink.red,
    )
  })
}

pub fn draw_tip(pen: Pen, trial: Trial, tip: Tip) {
  rim = trial.rig.balloon(tip.side).rim
  bob = Vector(0.0, 4.0 * (trial.seconds() * 5.0).sin())
  ink.placed(pen, rim + Vector(0.0, 122.0) + bob, () => {
    half_width = lettering.width(tip.words, 25.0) / 2.0
    ink.choose(pen, "#ffe58a", width: 34.0)
    ink.stroke(pen, "M{-half_width} -6L{half_width} -8")
    lettering.center(pen, tip.words, Vector {}, 25.0, ink.blue)
    ink.choose(pen, ink.blue, width: 2.5)
    ink.arrow(pen, Vector(0.0, -32.0), Vector(0.0, -58.0))
  })
}
