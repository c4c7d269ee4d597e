// The dotted aiming arc.
import browser
import ../rules/equipment { Place }
import ../rules/forecast { Forecast, Outlook }
import ../rules/sheet
import ../rules/vector { Vector }
import ./ink { Pen, circle }
import ./lettering

const ticks_per_dot = 8
const label_size = 19.0

pub fn promise(arc: Forecast) -> Text {
  match arc.outlook {
    :hits_him => "mind his head!"
    :loses(kind) => "{destination(arc.landing)}, but loses the {kind.noun()}"
    :misses | :safe => destination(arc.landing)
  }
}

table color_of(outlook: Outlook) -> Literal {
  :hits_him or :misses => ink.red
  :loses(_)            => ink.amber
  :safe                => ink.green
}

table destination(landing: Place) -> Str {
  :basket(:near) => "near basket"
  :basket(:far)  => "far basket"
  :rope(_)       => "hooks the rope"
  :held          => "he scoops it up"
  else           => "a miss"
}

pub fn draw(pen: Pen, arc: Forecast, target: Vector) {
  color = color_of(arc.outlook)
  var dots = ""
  for tick in ticks_per_dot..arc.path.size by ticks_per_dot {
    dots.add(circle(arc.path[tick].x, arc.path[tick].y, 3.4))
  }

  ink.fill(pen, color, dots)
  ink.choose(pen, color)

  // The basket is outlined where it will be when the piece gets there.
  if arc.landing is :basket(side) {
    ink.placed(pen, arc.after.rig.balloon(side).rim, () => {
      ink.dashed(pen, () => ink.stroke(pen, "M-59 -4L-52 59H52L59 -4"))
    })
  }

  ink.placed(
    pen,
    target,
    () => ink.stroke(pen, circle(0.0, 0.0, 9.0) + "M-16 0H-5M5 0H16M0 -16V-5M0 5V16"),
  )

  top = arc.path.min_by(point => point.y) else return
  label = promise(arc)
  lettering.center(pen, label, label_middle(label, top), label_size, color)
}

// The label is at the top of the arc, where no finger covers it. A high arc has it underneath,
// clear of the page's heading.
fn label_middle(label: Str, top: Vector) -> Vector {
  margin = max(lettering.width(label, label_size) / 2.0 + 20.0, 90.0)
  y = if top.y > 200.0 { top.y - 14.0 } else { max(top.y + 40.0, 190.0) }
  Vector(top.x.clamp(margin, sheet.width - margin), y)
}
