// What becomes of the pieces that are in the air. flight.stet has the physics of each.
part of trial

// An aiming arc takes hundreds of ticks for each frame, so the pieces share their surroundings
// until one of them meets something.
fn Trial.fly_all(edit self) {
  claim have_moved(old @pieces, @pieces, @has_fallen())
  claim @outcome == old @outcome or (old @outcome is none and @outcome is some(:bonked(_)))
  claim @outcome == old @outcome or any piece in old @pieces { piece.place is :flying(_) }

  if not @pieces.any(piece => piece.place is :flying(_)) { return }
  var around = @surroundings()
  for index in 0..@pieces.size {
    if @fly(index, around) { around = @surroundings() }
  }
}

fn Trial.surroundings(self) -> Surroundings {
  rope = @rope()
  Surroundings {
    near: @rig.balloon(:near),
    far: @rig.balloon(:far),
    head: if @outcome is none { rope.point(@unicycle.along) + Vector(-6.0, -100.0) } else { none },
    rope,
    obstacles: @obstacles,
  }
}

// Returns true if the piece has met something.
fn Trial.fly(edit self, index: Int, around: Surroundings) -> Bool {
  claim have_moved(old @pieces, @pieces, @has_fallen())
  claim @outcome == old @outcome or (old @outcome is none and @outcome is some(:bonked(_)))

  // A basket takes the momentum of what lands in it, and nothing else in the air moves the rig.
  claim if old @pieces[index].place is :flying(falling) and @pieces[index].place is :basket(side) {
    air = @weather.air(@tick, falling.position)
    velocity = flown(falling, @pieces[index].kind, air, around).velocity
    identical(@rig, jolted(old @rig, side, velocity * F64(@pieces[index].kilograms())))
  } else {
    identical(@rig, old @rig)
  }

  (kind, kilograms) = (@pieces[index].kind, @pieces[index].kilograms())
  :flying(before) = @pieces[index].place else return false
  var moved = copy before
  flight.glide(edit moved, kind, @weather.air(@tick, before.position))
  contact = flight.collide(edit moved, kind, around)
  flight.tumble(edit moved, kilograms)
  @pieces[index].place = place_after(moved, contact)

  met = contact else return false
  @events.push(Event { happening: :met(met), position: moved.position })
  if met is :basket(side) { @rig.jolt(side, moved.velocity * F64(kilograms)) }
  if met is :head { @finish(:bonked(kind)) }
  true
}

fn place_after(moved: Flight, contact: Contact?) -> Place {
  match contact {
    some(:basket(side)) => :basket(side)
    some(:rope(spot)) => :rope(spot)
    some(:blot | :edge) => :lost
    some(:bounce | :head) | none => :flying(moved)
  }
}

// A flight one tick on, as the claim in `fly` has it.
spec fn flown(before: Flight, kind: Kind, air: Vector, around: Surroundings) -> Flight {
  var moving = before
  flight.glide(edit moving, kind, air)
  _ = flight.collide(edit moving, kind, around)
  moving
}

spec fn jolted(before: Rig, side: Side, momentum: Vector) -> Rig {
  var contraption = before
  contraption.jolt(side, momentum)
  contraption
}
