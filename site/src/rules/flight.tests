const hands = Vector(450.0, 430.0)

fn balloon_at(x: F64) -> Balloon {
  Balloon { envelope: Vector(x, 318.0), rim: Vector(x, 500.0), swing: 0.0 }
}

// A level rope from x = 250 to x = 1050.
fn level_crossing(obstacles: [Obstacle]) -> Surroundings {
  Surroundings {
    near: balloon_at(198.0),
    far: balloon_at(1102.0),
    rope: Rope { from: Vector(250.0, 500.0), to: Vector(1050.0, 500.0), dents: [] },
    head: Vector(435.0, 400.0),
    obstacles,
  }
}

// Lobs a piece, and lists all that it meets.
fn contacts(
  kind: Kind,
  target: Vector,
  wind: F64 = 0.0,
  obstacles: [Obstacle] = [],
) -> List<Contact> {
  around = level_crossing(obstacles)
  var flight = Flight { position: hands, velocity: lob(hands, target) }
  var met = List<Contact>()
  while met.all(contact => contact is :bounce) {
    glide(edit flight, kind, Vector(wind, 0.0))
    if collide(edit flight, kind, around) is some(contact) { met.push(contact) }
  }

  met
}

type SheetX = Int where 0 <= it <= 1280
type SheetY = Int where 0 <= it <= 720

test "in still air, a lob passes through its target" (kind: Kind, x: SheetX, y: SheetY) {
  target = Vector(F64(x), F64(y))
  var flight = Flight { position: hands, velocity: lob(hands, target) }
  while flight.velocity.y < 0.0 or flight.position.y < target.y {
    glide(edit flight, kind, Vector {})
  }

  expect flight.position.distance_to(target) < 8.0
}

test "a basket catches what's lobbed into it" {
  expect contacts(:anvil, Vector(1100.0, 500.0)) == [:basket(:far)]
  expect contacts(:kettle, Vector(200.0, 500.0)) == [:basket(:near)]
}

test "a throw that hits the side of a basket bounces off and is lost" {
  expect contacts(:anvil, Vector(1044.0, 540.0)) == [:bounce, :edge]
}

test "only a thing with a hook catches on the rope" {
  expect contacts(:globe, Vector(850.0, 500.0)) == [:edge]
  expect contacts(:kettle, Vector(850.0, 500.0)) is [:rope(745..=755)]
}

test "a headwind that an anvil ignores blows a flask short" {
  expect contacts(:anvil, Vector(1100.0, 500.0), wind: -150.0) == [:basket(:far)]
  expect contacts(:flask, Vector(1100.0, 500.0), wind: -150.0) == [:edge]
}

test "a kettle that's thrown high into the wind returns" {
  expect contacts(:kettle, Vector(610.0, 150.0), wind: -150.0) == [:head]
}

test "a blot swallows a throw, and an eraser turns it back" {
  center = Vector(740.0, 300.0)
  target = Vector(1100.0, 500.0)
  expect contacts(:anvil, target, obstacles: [Obstacle { hazard: :blot, center, radius: 50.0 }])
    == [:blot]
  expect contacts(:anvil, target, obstacles: [Obstacle { hazard: :eraser, center, radius: 50.0 }])
    == [:bounce, :edge]
}

test "an envelope is springy" {
  expect contacts(:anvil, Vector(1050.0, 300.0)).first() == Contact.bounce
}

test "a piece that lands on a balloon, even dead center, is past its edge in half a second" {
  around = level_crossing([])
  (offset, speed) = (each(0.0, 0.001, -0.001, -20.0), each(0.0, 30.0, 200.0, 700.0))
  middle = around.near.envelope
  position = middle + Vector(offset, -(76.0 * 76.0 - offset * offset).sqrt())
  var flight = Flight { position, velocity: Vector(0.0, speed) }
  for _ in 0..90 {
    glide(edit flight, :anvil, Vector {})
    _ = collide(edit flight, :anvil, around)
  }

  expect (flight.position.x - middle.x).abs() > 76.0
}

test "an eraser lets a piece bounce freely, and only shrugs it off once it has come to lie there" {
  center = Vector(740.0, 300.0)
  around = level_crossing([Obstacle { hazard: :eraser, center, radius: 50.0 }])
  var flight = Flight { position: Vector(740.0, 100.0), velocity: Vector {} }, last_clear = 0
  while flight.velocity.x == 0.0 and flight.age < 20 * 180 {
    glide(edit flight, :anvil, Vector {})
    _ = collide(edit flight, :anvil, around)
    if flight.position.distance_to(center) >= 50.0 + 12.0 + 6.0 { last_clear = flight.age }
  }

  expect flight.age - last_clear == 91
}
