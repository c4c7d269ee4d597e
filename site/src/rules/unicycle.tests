import ./vector { Vector }

// The wheel two seconds after it's left at the middle of a straight rope that's 1000 long.
fn after_rolling(drop: F64, speed: F64 = 0.0) -> Unicycle {
  rope = Rope { from: Vector {}, to: Vector((1e6 - drop * drop).sqrt(), drop), dents: [] }
  var wheel = Unicycle { along: 0.5, speed }
  for _ in 0..2 * 180 { wheel.roll(rope) }
  wheel
}

test "from rest, he only rolls downhill, and twice as fast on twice the slope" {
  expect after_rolling(0.0) == Unicycle { along: 0.5, speed: 0.0 }

  // A slope of 1 in 10 would bring him to 76 in the end, and by now he has 1 - 1/e of that.
  for (drop, speed) in [(100.0, 48.0), (-100.0, -48.0), (200.0, 96.1)] {
    wheel = after_rolling(drop)
    expect (wheel.speed - speed).abs() < 0.2 and (wheel.along > 0.5) == (drop > 0.0)
  }
}

test "on the level he coasts, and only the bearing slows him" {
  wheel = after_rolling(0.0, speed: 100.0)
  expect (wheel.speed - 36.8).abs() < 0.2 and (wheel.along - 0.626).abs() < 0.001
}

test "a speed is rounded to the nearest centimeter a second, whichever way he's going" {
  speeds = [60.2, 60.3, -60.3].map(speed => Unicycle { speed }.centimeters_per_second())
  expect speeds == [120, 121, 121]
}

test "a wheel is like another only if it's in the same place at the same speed" {
  wheel = Unicycle { along: 0.5, speed: 1.0 }
  others = [(0.50005, 0.95), (0.5002, 1.0), (0.4998, 1.0), (0.5, 1.2), (0.5, -1.0)]
  expect others.map(((along, speed)) => wheel.is_like(Unicycle { along, speed }))
    == [true, false, false, false, false]
}
