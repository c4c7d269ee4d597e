// How a thrown thing flies, and what it can meet on the way.
import ./equipment { Flight, Kind, Side, Spot }
import ./rig { Balloon, Rope, basket_depth, basket_half_width, envelope_radius }
import ./sheet { gravity, tick_seconds }
import ./vector { Vector }

// In the air, every piece counts as a ball of this radius.
const piece_radius = 12.0
const head_radius = 15.0
const bounciness = 0.6

// A piece that meets a surface more slowly than this is only sliding along it.
const gentlest_bounce = 40.0

// A piece in the air weighs on nothing, so it mustn't come to rest. One that's shrugged off
// something round is sent this far past its edge, in this many seconds.
const shrug_margin = 30.0
const shrug_seconds = 0.4

// A piece that stays this close to an eraser for more than this many ticks is lying on it.
const lying_gap = 6.0
const lying_ticks = sheet.ticks_per_second / 2

// A piece that's this close below a rim has gone in, and one that's lower has hit the wicker.
const mouth_depth = 24.0
const hook_reach = 14.0

// An eraser bounces what hits it, and an ink blot swallows it.
pub type Hazard = eraser | blot
pub data Obstacle { hazard: Hazard, center: Vector, radius: F64 }

pub data Surroundings {
  near: Balloon,
  far: Balloon,
  rope: Rope,
  head: Vector?,
  obstacles: List<Obstacle>,
}

pub type Contact = bounce | basket(Side) | rope(Spot) | head | blot | edge

// The velocity of the lob that would come down through `target` if there were no air.
pub fn lob(from: Vector, target: Vector) -> Vector {
  top = min(from.y, target.y) - 30.0 - 0.2 * (target.x - from.x).abs()
  seconds_up = (2.0 * (from.y - top) / gravity).sqrt()
  seconds_down = (2.0 * (target.y - top) / gravity).sqrt()
  Vector((target.x - from.x) / (seconds_up + seconds_down), -gravity * seconds_up)
}

// Moves a piece on by one tick. Moving air pushes it, and still air doesn't slow it.
pub fn glide(edit flight: Flight, kind: Kind, air: Vector) {
  flight.velocity += (Vector(0.0, gravity) + air * kind.sail) * tick_seconds
  flight.position += flight.velocity * tick_seconds
  flight.age += 1
}

// Turns a piece by one tick's worth. The lighter it is just now, the faster it goes round.
pub fn tumble(edit flight: Flight, kilograms: Int) { flight.turn += 1.0 / F64(20 + kilograms) }

// Finds what a piece has run into. If that's something springy, the piece bounces off it.
pub fn collide(edit flight: Flight, kind: Kind, around: Surroundings) -> Contact? {
  claim if result is some(:rope(_)) { kind is :kettle | :magnet | :goose }
  claim if result is some(:head) { around.head is not none }

  if meet_balloon(edit flight, around.near, :near) is some(contact) { return contact }
  if meet_balloon(edit flight, around.far, :far) is some(contact) { return contact }
  keep_off_erasers(edit flight, around.obstacles)
  for obstacle in around.obstacles {
    if meet_obstacle(edit flight, obstacle) is some(contact) { return contact }
  }

  if around.head is some(head) and lands_on_head(edit flight, head) { return Contact.head }
  if kind.has_hook and caught_at(flight, around.rope) is some(spot) { return Contact.rope(spot) }
  if flight.position.y > sheet.height + 40.0 { return Contact.edge }
  none
}

fn meet_balloon(edit flight: Flight, balloon: Balloon, side: Side) -> Contact? {
  if meet_envelope(edit flight, balloon.envelope) is some(contact) { return contact }

  offset = flight.position - balloon.rim
  is_touching =
    offset.x.abs() < basket_half_width + piece_radius / 2.0 and 0.0 <= offset.y < basket_depth
  if not is_touching { return none }
  if offset.y < mouth_depth { return Contact.basket(side) }
  if offset.x * flight.velocity.x >= 0.0 { return none }
  impact = flight.velocity.x.abs()
  flight.velocity.x *= -bounciness / 2.0
  bounce_at(impact)
}

// An envelope moves, so it also has to push aside a piece that it's catching up with.
fn meet_envelope(edit flight: Flight, center: Vector) -> Contact? {
  impact = bounce_off(edit flight, center, envelope_radius)
  outward = flight.position - center
  clearance = envelope_radius + piece_radius
  if outward.length() < clearance {
    flight.position = center + outward * (clearance / outward.length())
    shrug_off(edit flight, center, envelope_radius)
  }

  bounce_at(try impact)
}

// Sends a piece that's on top of a circle over whichever edge it would soon be nearer to. One
// that's already heading clear keeps its own speed.
fn shrug_off(edit flight: Flight, center: Vector, radius: F64) {
  outward = flight.position - center
  clear = radius + piece_radius + shrug_margin
  heading_for = outward.x + flight.velocity.x * shrug_seconds
  if outward.y >= 0.0 or heading_for.abs() >= clear { return }
  goal = if heading_for < 0.0 { -clear } else { clear }
  flight.velocity.x = (goal - outward.x) / shrug_seconds
}

// An eraser leaves a bounce alone, and only shrugs off a piece that has come to lie on it.
fn keep_off_erasers(edit flight: Flight, obstacles: [Obstacle]) {
  for obstacle in obstacles {
    gap = flight.position.distance_to(obstacle.center) - obstacle.radius - piece_radius
    if obstacle.hazard is :eraser and gap < lying_gap {
      flight.eraser_ticks += 1
      if flight.eraser_ticks > lying_ticks {
        shrug_off(edit flight, obstacle.center, obstacle.radius)
      }

      return
    }
  }

  flight.eraser_ticks = 0
}

fn meet_obstacle(edit flight: Flight, obstacle: Obstacle) -> Contact? {
  match obstacle.hazard {
    :eraser => bounce_at(try bounce_off(edit flight, obstacle.center, obstacle.radius))
    :blot if flight.position.distance_to(obstacle.center) < obstacle.radius => Contact.blot
    :blot => none
  }
}

// Returns the speed of the impact, or none if the piece isn't heading into the circle.
fn bounce_off(edit flight: Flight, center: Vector, radius: F64) -> F64? {
  outward = flight.position - center
  approach = flight.velocity.dot(outward)
  if approach >= 0.0 or outward.length() >= radius + piece_radius { return none }
  flight.velocity -= outward * ((1.0 + bounciness) * approach / outward.dot(outward))
  -approach / outward.length()
}

fn bounce_at(impact: F64) -> Contact? {
  if impact >= gentlest_bounce { Contact.bounce } else { none }
}

// A throw starts out beside his head, so it only counts once it has had time to come back.
fn lands_on_head(edit flight: Flight, head: Vector) -> Bool {
  (flight.is_spring or flight.age > sheet.ticks_per_second / 2)
    and flight.position.y < head.y
    and bounce_off(edit flight, head, head_radius) is not none
}

fn caught_at(flight: Flight, rope: Rope) -> Spot? {
  along = (flight.position.x - rope.from.x) / rope.span()
  if not (0.0 < along < 1.0 and flight.velocity.y > 0.0) { return none }
  below = flight.position.y - rope.point(along).y
  if 0.0 <= below < hook_reach { rig.spot_at(along) } else { none }
}
