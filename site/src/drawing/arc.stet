// The dotted aiming arc.
import browser
import ../rules/equipment { Place }
import ../rules/forecast { Forecast, Leg, Outlook }
import ../rules/sheet
import ../rules/vector { Vector }
import ./ink { Pen, circle }
import ./lettering

const ticks_per_dot = 8
const label_size = 19.0

pub fn promise(arc: Forecast) -> Text {
  match arc.outlook {
    :hits_him => "mind his head!"
    :loses(kind) => "{route(arc)}, but loses the {kind.noun()}"
    :misses if arc.spring is none => "a miss"
    :misses | :safe => route(arc)
  }
}

fn route(arc: Forecast) -> Text {
  first = destination(arc.lob.landing)
  if arc.spring is some(leg) { "{first}, then {destination(leg.landing)}" } else { first }
}

table color_of(outlook: Outlook) -> Literal {
  :hits_him or :misses => ink.red
  :loses(_)            => ink.amber
  :safe                => ink.green
}

table destination(landing: Place) -> Str {
  :basket(:near) => "near basket"
  :basket(:far)  => "far basket"
  :rope(_)       => "hooks the rope"
  :held          => "he scoops it up"
  else           => "a miss"
}

pub fn draw(pen: Pen, arc: Forecast, target: Vector) {
  color = color_of(arc.outlook)
  ink.fill(pen, color, dots(arc.lob, radius: 3.4))
  ink.choose(pen, color)
  outline_basket(pen, arc.lob)

  // A spring's dots are hollow.
  if arc.spring is some(leg) {
    ink.stroke(pen, dots(leg, radius: 4.5))
    outline_basket(pen, leg)
  }

  ink.placed(
    pen,
    target,
    () => ink.stroke(pen, circle(0.0, 0.0, 9.0) + "M-16 0H-5M5 0H16M0 -16V-5M0 5V16"),
  )

  top = (arc.lob.path + (arc.spring?.path else [])).min_by(point => point.y) else return
  label = promise(arc)
  lettering.center(pen, label, label_middle(label, top), label_size, color)
}

fn dots(leg: Leg, radius: F64) -> Text {
  var path = ""
  for tick in ticks_per_dot..leg.path.size by ticks_per_dot {
    path.add(circle(leg.path[tick].x, leg.path[tick].y, radius))
  }

  path
}

// The basket is outlined where it will be when the piece gets there.
fn outline_basket(pen: Pen, leg: Leg) {
  :basket(side) = leg.landing else return
  ink.placed(pen, leg.after.rig.balloon(side).rim, () => {
    ink.dashed(pen, () => ink.stroke(pen, "M-59 -4L-52 59H52L59 -4"))
  })
}

// The label is at the top of the arc, where no finger covers it. A high arc has it underneath,
// clear of the page's heading.
fn label_middle(label: Str, top: Vector) -> Vector {
  margin = max(lettering.width(label, label_size) / 2.0 + 20.0, 90.0)
  y = if top.y > 200.0 { top.y - 14.0 } else { max(top.y + 40.0, 190.0) }
  Vector(top.x.clamp(margin, sheet.width - margin), y)
}
