import ./equipment { Place }

// The rig half a minute after the kettle has gone from the professor's arms to `place`.
fn after_moving_kettle(place: Place, weather: Weather = Weather {}) -> Rig {
  var rig = Rig(480.0, [Piece { kind: :kettle }], 500, Weather {})
  for tick in 0..30 * 180 {
    rig.step([Piece { kind: :kettle, place }], 500, weather, tick)
  }

  rig
}

// The heights of the envelopes, which start at 298.
fn heights(rig: Rig) -> (F64, F64) {
  (rig.balloon(:near).envelope.y.round(), rig.balloon(:far).envelope.y.round())
}

test "a weight sinks the basket that it's in, and lifts the other" {
  expect heights(after_moving_kettle(:held)) == (298.0, 298.0)
  expect heights(after_moving_kettle(:basket(:far))) == (283.0, 313.0)
  expect heights(after_moving_kettle(:basket(:near))) == (313.0, 283.0)
}

test "a weight on the rope counts too" {
  expect heights(after_moving_kettle(:rope(800))) == (289.0, 307.0)
}

test "a miss sends both balloons up" {
  expect heights(after_moving_kettle(:lost)) == (258.0, 258.0)
}

test "the baskets swing out downwind" {
  balloon = after_moving_kettle(:held, weather: Weather { breeze: -200.0 }).balloon(each(Side.all))
  expect -28.0 < balloon.rim.x - balloon.envelope.x < -12.0
}

test "the rope sags under each weight, and stays tied at its ends" {
  dents: List<Dent> = [Dent { along: 0.5, kilograms: 100 }, Dent { along: 0.75, kilograms: 20 }]
  rope = Rope { from: Vector(0.0, 0.0), to: Vector(800.0, 0.0), dents }
  expect rope.point(0.0) == rope.from and rope.point(1.0) == rope.to
  expect rope.point(0.5) == Vector(400.0, 20.0 + 2.0)
}

test "his own weight makes it uphill before the middle, and ever more steeply downhill after it" {
  slopes = [250, 400, 600, 750, 900].map(spot => {
    along = F64(spot) / 1000.0
    Rig(480.0, [], spot_at(along), Weather {}).rope([], along).slope(along)
  })

  expect slopes[0] < slopes[1] < 0.0 < slopes[2] < slopes[3] < slopes[4]
}
