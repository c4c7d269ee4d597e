import ./crossings { Crossing }
import ./forecast { forecast }
import ./playing {
  after, arrives_at, holding, is_about, loads, overboard, play, run_out, run_to, run_to_change,
  throw_to,
}
import ./remarks
import ./solutions { at, replay, solution }

test "left alone, he stays against the peg" {
  var trial = holding([:anvil, :globe])
  run_to(edit trial, 30.0)
  expect trial.unicycle == Unicycle { along: 0.25, speed: 0.0 } and trial.outcome is none
}

test "an anvil in the far basket sets him off, and with nothing lobbed back he crashes" {
  var trial = holding([:anvil, :microscope, :globe])
  throw_to(edit trial, 0, :far)
  run_to(edit trial, 4.0)
  expect trial.pieces[0].place == :basket(:far) and trial.unicycle.speed > 0.0
  run_to(edit trial, 24.0)
  expect trial.outcome is some(:crashed(_))
}

// The heights of the two envelopes. At the usual level, they start either side of 308.
fn heights(trial: Trial) -> (F64, F64) {
  (trial.rig.balloon(:near).envelope.y, trial.rig.balloon(:far).envelope.y)
}

fn floats_at(trial: Trial, near: F64, far: F64) -> Bool {
  (heights(trial).0 - near).abs() < 0.01 and (heights(trial).1 - far).abs() < 0.01
}

test "a running trial settles by a kettle's weight, wherever on the rope it hangs" {
  spot = each(0, 1, 100, 237, 250, 263, 500, 750, 999, 1000)
  var trial = holding([:anvil])
  trial.pieces.push(Piece { kind: :kettle, place: :rope(spot) })
  run_to(edit trial, 30.0)

  // A kilogram sinks both balloons by 2, and each kilogram of difference tips them by 0.75.
  far_kilograms = 25.0 + 20.0 * F64(spot) / 1000.0
  tip = 0.75 * (120.0 - 2.0 * far_kilograms)
  expect trial.outcome is none and floats_at(trial, 348.0 + tip, 348.0 - tip)
}

test "a kettle that's hung behind the peg on the third crossing drags the near balloon down" {
  var trial = Trial(Crossing.kettles.setup())
  (near, far) = heights(trial)
  trial.throw(1, Vector(340.0, 530.0))
  run_to(edit trial, 30.0)
  :rope(spot) = trial.pieces[1].place else panic("the kettle missed the rope")
  tip = 0.75 * 2.0 * 20.0 * F64(250 - spot) / 1000.0
  expect spot < 150 and floats_at(trial, near + tip, far - tip)
}

test "every crossing starts at the heights at which its load would settle" {
  var trial = Trial(each(Crossing.all).setup())
  (near, far) = heights(trial)
  run_to(edit trial, 10.0)
  expect floats_at(trial, near, far)
}

test "once he has fallen, the balloons float by what's left aboard" {
  var trial = Trial(Setup {
    pieces: [
      Piece { kind: :flask, place: :basket(:near) },
      Piece { kind: :kettle, place: :rope(100) },
    ],
  })

  run_to(edit trial, 40.0)

  // They're 40 kg lighter, and the near one bears 28 kg to the far one's 2.
  expect trial.has_fallen() and floats_at(trial, 228.0 + 19.5, 228.0 - 19.5)
}

test "once he has arrived, the far balloon bears him" {
  var trial = replay(:first_principles, solution(:first_principles))
  run_to(edit trial, trial.seconds() + 30.0)

  // He and the anvil weigh 45 kg more than the microscope and the globe.
  expect floats_at(trial, 308.0 - 33.75, 308.0 + 33.75)
}

test "each throw kicks him the other way, and a heavier thing kicks harder" {
  kicks = [(0, Side.near), (1, Side.near), (1, Side.far), (0, Side.far)].map(((index, side)) => {
    var trial = holding([:anvil, :flask])
    throw_to(edit trial, index, side)
    trial.unicycle.speed
  })

  expect kicks[0] > kicks[1] > 0.0 > kicks[2] > kicks[3]
}

test "a kick can't tip him over a peg that he's already leaning on" {
  var trial = holding([:anvil])
  trial.throw(0, Vector(1280.0, 300.0))
  run_to(edit trial, 1.0)
  expect trial.outcome is none
}

test "enough misses lift a balloon into the binding" {
  var trial = holding([:anvil, :microscope, :globe])
  trial.throw(2, overboard)
  run_to(edit trial, 15.0)
  expect trial.outcome is none
  trial.throw(0, overboard)
  run_to(edit trial, 30.0)
  expect trial.outcome == Outcome.burst and trial.rig.burst == Side.far
}

test "on the ninth crossing, two misses after the safe has gone across burst the near balloon" {
  var trial = replay(:publish, [at(1.5, 0, 1038, 380), at(3.5, 1, 560, 700), at(3.5, 3, 560, 700)])
  expect trial.outcome == Outcome.burst and trial.rig.burst == Side.near

  // Its top has only just passed the tips, and from there it's the one that sinks.
  expect 73.5 < heights(trial).0 - 64.0 < 74.0 < heights(trial).1 - 64.0
  run_to(edit trial, trial.seconds() + 3.0)
  expect heights(trial).0 > heights(trial).1 + 100.0
}

test "once he has fallen, a rising balloon stops at the binding, and stays whole" {
  var trial = holding([:anvil, :safe])
  trial.throw(0, trial.hands() + Vector(0.0, -150.0))
  run_to(edit trial, 20.0)
  expect trial.outcome == Outcome.bonked(:anvil) and trial.rig.burst is none
  expect floats_at(trial, 74.0 + 64.0, 74.0 + 64.0)
}

test "with nothing left to throw, he's stranded" {
  var trial = holding([:flask])
  trial.throw(0, overboard)
  run_to(edit trial, 3.0)
  expect trial.outcome is none
  run_to(edit trial, 6.0)
  expect trial.outcome == Outcome.stranded
}

test "his three seconds start again if he rolls off the peg and comes back" {
  var trial = after(:kettles, [at(0.0, 1, 200, 460), at(6.0, 2, 420, 460), at(10.0, 0, 1080, 460)])
  var last_away = 0
  while trial.outcome is none {
    trial.step()
    if trial.unicycle.along > 0.25 { last_away = trial.tick }
  }

  expect trial.outcome == Outcome.stranded and last_away > 12 * 180
  expect trial.tick - last_away == 3 * 180
}

test "he's stranded even if the wind keeps rocking him off the peg" {
  var trial = after(:one_magnet, [at(1.655, 0, 583, 32)])
  run_to(edit trial, trial.seconds() + 30.0)
  expect trial.outcome == Outcome.stranded
}

test "with nothing left to throw, a trial ends however finely the way is balanced" {
  set_time_limit(120s)
  weather = each(Crossing.all).setup().weather
  (hung, ballast) = each((Kind.magnet, Place.lost), (Kind.kettle, Place.basket(:far)))
  starts = List.filled_by(700, step => {
    pieces = [
      Piece { kind: hung, place: :rope(300 + step) },
      Piece { kind: :flask, place: ballast },
    ]
    Trial(Setup { pieces, weather })
  })

  var balanced = starts.filter(start => start.rope().slope(peg).abs() < 0.002)
  expect balanced.size > 10
  for edit trial in balanced {
    while trial.outcome is none and not trial.can_throw(0) {
      trial.step()
      expect trial.seconds() < 90.0
    }
  }
}

test "he isn't stranded while he's creeping away, however slowly" {
  var trial = Trial(Setup {
    pieces: [
      Piece { kind: :kettle, place: :rope(478) },
      Piece { kind: :flask, place: :basket(:far) },
    ],
    weather: Crossing.errata.setup().weather,
  })

  run_to(edit trial, 36.0)
  expect trial.unicycle.along < 0.26
  while trial.outcome is none and not trial.can_throw(0) { trial.step() }
  expect trial.can_throw(0)
}

test "a thing that's thrown straight up returns" {
  var trial = holding([:kettle, :globe])
  trial.throw(0, trial.hands() + Vector(0.0, -150.0))
  run_to(edit trial, 3.0)
  expect trial.outcome == Outcome.bonked(:kettle)
}

test "a magnet on the rope tilts the way, and he slows as he scoops it up" {
  var trial = holding([:magnet])
  trial.throw(0, trial.rope().point(0.85))
  run_to(edit trial, 3.0)
  expect trial.pieces[0].place is :rope(_)
  var speed = 0.0
  while trial.pieces[0].place is not :held {
    speed = trial.unicycle.speed
    trial.step()
  }

  expect speed > 30.0 and (trial.unicycle.speed - speed * 40.0 / 95.0).abs() < 1.0
}

// Rolls on until he picks something up. Returns his speed as a share of what it would otherwise
// have been on that tick.
fn share_kept_at_pickup(edit trial: Trial) -> F64 {
  while trial.outcome is none {
    before = copy trial
    trial.step()
    if trial.take_events().any(event => event.happening is :scooped) {
      var unhindered = copy before.unicycle
      unhindered.roll(trial.rig.rope(before.pieces, before.unicycle.along))
      return trial.unicycle.speed / unhindered.speed
    }
  }

  panic("he picked nothing up")
}

test "on the seventh crossing, scooping up the magnet leaves him 40/95 of his speed" {
  var trial = after(:one_magnet, [at(1.5, 0, 835, 479)])
  expect (share_kept_at_pickup(edit trial) - 40.0 / 95.0).abs() < 1e-12
}

test "a pickup shares his momentum among all that he holds, even if it's of two things at once" {
  hung = each([Kind.kettle][..], [Kind.goose][..], [Kind.magnet, :goose][..])
  pieces = hung.map(kind => Piece { kind, place: :rope(700) })
    + [Piece { kind: :flask }, Piece { kind: :anvil, place: :basket(:far) }]
  var trial = Trial(Setup { pieces })
  gained = F64(hung.sum(kind => Piece { kind }.kilograms()))
  expect (share_kept_at_pickup(edit trial) - 50.0 / (50.0 + gained)).abs() < 1e-12
}

// Runs the trial until all has landed. Returns how near to the middle of an envelope anything came,
// and the most bounces that were heard in a quarter of a second.
fn watch_bounces(edit trial: Trial) -> (F64, Int) {
  var nearest = 1000.0, most = 0, recent = List<Int>()
  while trial.pieces.any(piece => piece.place is :flying(_)) {
    trial.step()
    for piece in trial.pieces {
      :flying(flight) = piece.place else continue
      for side in Side.all {
        nearest = min(nearest, flight.position.distance_to(trial.rig.balloon(side).envelope))
      }
    }

    for event in trial.take_events() {
      if event.happening is :met(:bounce) { recent.push(trial.tick) }
    }

    recent.retain(tick => tick > trial.tick - 45)
    most = max(most, recent.size)
  }

  (nearest, most)
}

test "an anvil that lands on a rising balloon stays outside it, and doesn't buzz" {
  var trial =
    after(:first_principles, [at(4.5, 1, 341, 488), at(5.017, 2, 893, 636), at(6.672, 0, 46, 306)])
  (nearest, bounces) = watch_bounces(edit trial)
  expect nearest > 74.0 and bounces is 1..=4
}

test "nothing that's thrown at a balloon, a basket or an obstacle gets inside a balloon, or buzzes" {
  set_time_limit(120s)
  start = Trial(each(Crossing.all).setup())
  balloons = Side.all.map(side => start.rig.balloon(side))
  marks = balloons.map(balloon => balloon.envelope - Vector(0.0, 90.0))
    + balloons.map(balloon => balloon.rim + Vector(0.0, 40.0))
    + start.obstacles.map(obstacle => obstacle.center - Vector(0.0, 60.0))

  for index in 0..start.pieces.size {
    for mark in marks {
      for offset in -120..=120 by 4 {
        var trial = copy start
        trial.throw(index, mark + Vector(F64(offset), 0.0))
        (nearest, bounces) = watch_bounces(edit trial)
        expect nearest > 74.0 and bounces <= 4
      }
    }
  }
}

test "an anvil that comes down on the near balloon is clear of it within half a second" {
  var trial = Trial(Crossing.first_principles.setup())
  run_to(edit trial, 1.0)
  dots = forecast(trial, 0, Vector(140.0, 360.0)).lob.path
  trial.throw(0, Vector(140.0, 360.0))

  var path = List<Vector>(), close_ticks = List<Int>()
  while trial.pieces[0].place is :flying(flight) {
    path.push(flight.position)
    if flight.position.distance_to(trial.rig.balloon(:near).envelope) < 82.0 {
      close_ticks.push(trial.tick)
    }

    trial.step()
  }

  expect close_ticks[close_ticks.size - 1] - close_ticks[0] <= 90
  expect path == dots
}

// Runs the trial until a piece has landed. Returns the ticks at which it was within six units of
// touching a ball, whose middle may move.
fn ticks_on(edit trial: Trial, index: Int, radius: F64, middle: fn(Trial) -> Vector) -> List<Int> {
  var ticks = List<Int>()
  while trial.pieces[index].place is :flying(flight) {
    if flight.position.distance_to(middle(trial)) < radius + 12.0 + 6.0 { ticks.push(trial.tick) }
    trial.step()
  }

  ticks
}

test "no piece spends more than half a second on a balloon, in all its bounces" {
  set_time_limit(120s)
  (start, side) = (Trial(each(Crossing.all).setup()), each(Side.all))
  var touches = 0
  for index in 0..start.pieces.size {
    for height in [0.0, 80.0] {
      for offset in -150..=150 by 5 {
        var trial = copy start
        trial.throw(index, start.rig.balloon(side).envelope + Vector(F64(offset), -height))
        ticks = ticks_on(edit trial, index, 64.0, now => now.rig.balloon(side).envelope)
        expect ticks.size <= 90
        if not ticks.is_empty() { touches += 1 }
      }
    }
  }

  expect touches > 30
}

test "no piece stays on the eraser for three quarters of a second on end" {
  set_time_limit(120s)
  (start, index) = (Trial(Crossing.errata.setup()), each(0..4))
  eraser = start.obstacles[0]
  for height in [0.0, 30.0, 60.0] {
    for offset in -80..=80 {
      var trial = copy start
      trial.throw(index, eraser.center + Vector(F64(offset), -height))
      ticks = ticks_on(edit trial, index, eraser.radius, _ => eraser.center)
      for last in 135..ticks.size { expect ticks[last] - ticks[last - 135] > 135 }
    }
  }
}

type Index = Int where -1 <= it <= 4
type Across = Int where 0 <= it <= 32
type Down = Int where 0 <= it <= 18
data Toss { wait_ticks: u8, index: Index, across: Across, down: Down }

test "whatever he throws, he stays on the rope's span and everything comes down" (
  throws: List<Toss>,
  breeze: i8,
) {
  weather = Weather { breeze: 2.0 * F64(breeze), gusts: 150.0, burner_x: 640.0 }
  var trial = holding([:anvil, :goose, :kettle, :flask], weather: weather)
  for throw in throws[..min(throws.size, 8)] {
    for _ in 0..Int(throw.wait_ticks) { trial.step() }
    trial.throw(throw.index, Vector(F64(throw.across), F64(throw.down)) * 40.0)
    expect 0.25 <= trial.unicycle.along <= 1.0
  }

  last_throw = trial.tick
  while trial.pieces.any(piece => piece.place is :flying(_)) {
    trial.step()
    expect trial.tick - last_throw < 20 * 180
  }
}

test "ice keeps until the first throw" {
  var trial = Trial(Crossing.diminishing_returns.setup())
  run_to(edit trial, 10.0)
  expect trial.pieces[0].kilograms() == 60 and loads(trial) == (116, 39)
}

test "ice melts in a basket, counts at its present weight, and keeps once he has arrived" {
  var trial = after(:diminishing_returns, [at(1.5, 0, 1100, 430)])
  run_to(edit trial, 6.7)
  expect trial.pieces[0].place == :basket(:far) and trial.pieces[0].kilograms() == 50
  expect loads(trial).0 + loads(trial).1 == 145

  play(edit trial, [at(12.4, 1, 190, 420), at(13.4, 2, 190, 420)])
  run_out(edit trial)
  expect is_about(trial, 16.9) and arrives_at(trial, 59, "A+") and trial.pieces[0].kilograms() == 30
  run_to(edit trial, trial.seconds() + 10.0)
  expect trial.pieces[0].kilograms() == 30
}

test "ice that melts away in his arms costs no mark" {
  var trial = after(:diminishing_returns, [at(1.5, 1, 1100, 430)])
  while trial.can_throw(0) { trial.step() }
  expect trial.tick == 5670 and trial.pieces[0].place is :melted
  play(edit trial, [at(42.0, 2, 200, 340)])
  run_out(edit trial)
  expect arrives_at(trial, 82, "A+")
}

test "ice that melts away in the air is a miss, and its arc ends there" {
  var trial = after(:diminishing_returns, [at(1.5, 1, 1100, 430)])
  run_to(edit trial, 31.2)
  arc = forecast(trial, 0, Vector(1090.0, 400.0))
  expect trial.pieces[0].kilograms() == 1 and arc.outlook is :misses and arc.lob.path.size == 54

  trial.throw(0, Vector(1090.0, 400.0))
  while trial.pieces[0].place is :flying(_) { trial.step() }
  expect trial.tick == 5670 and trial.pieces[0].place is :lost
}

test "ice that has missed melts too, and is still a miss" {
  var trial = holding([:ice, :flask])
  trial.rig = Rig(600.0, trial.pieces, 250, Weather {})
  trial.throw(0, overboard)
  run_to(edit trial, 31.0)
  expect trial.outcome is none and trial.pieces[0].kilograms() == 0
  expect trial.pieces[0].place is :lost
}

test "he isn't stranded until three seconds after the ice has gone" {
  var trial =
    after(:diminishing_returns, [at(1.5, 0, 200, 540), at(3.0, 1, 1100, 430), at(4.5, 2, 200, 500)])
  run_to(edit trial, 8.0)
  expect trial.pieces.all(piece => piece.place is :basket(_)) and trial.unicycle.along == peg
  run_out(edit trial)
  expect is_about(trial, 34.5) and remarks.remark(1, trial) == "hill remained uphill."
}

test "ice that's down to 45 kg kicks him, dents the rope and sits in the loads as a safe does" {
  var icy = holding([:ice, :flask]), plain = holding([:safe, :flask])
  icy.pieces[0].kilograms_melted = 15
  icy.rig = plain.rig
  expect icy.rope() == plain.rope() and loads(icy) == loads(plain)
  throw_to(edit icy, 0, :near)
  throw_to(edit plain, 0, :near)
  expect icy.unicycle == plain.unicycle and icy.unicycle.speed > 0.0
}

fn ice_of(kilograms: Int) -> Piece { Piece { kind: :ice, kilograms_melted: 60 - kilograms } }

// The air is still, since how a piece catches the wind isn't a matter of its weight.
test "ice plays just as any other piece of its present weight does, wherever it's thrown" (
  wait_ticks: u8,
  side: Side,
  across: i8,
  up: u8,
) {
  set_time_limit(120s)
  other = Piece { kind: each(Kind.anvil, :safe, :microscope, :globe, :thesis, :flask) }
  rest = [Piece { kind: :anvil, place: :basket(:far) }, Piece { kind: :flask }]
  var icy = Trial(Setup { pieces: [ice_of(other.kilograms())] + rest })
  var plain = Trial(Setup { pieces: [other] + rest })
  for tick in 0..4 * 180 {
    if tick == Int(wait_ticks) {
      target = plain.rig.balloon(side).rim + Vector(F64(across), -F64(up))
      plain.throw(0, target)
      icy.throw(0, target)

      // This keeps the ice from melting any further.
      icy.first_throw = none
    }

    plain.step()
    icy.step()
    expect icy.rig == plain.rig and icy.rope() == plain.rope() and icy.unicycle == plain.unicycle
    expect icy.pieces[0].place == plain.pieces[0].place
  }
}

// Drops a piece on a slant into a basket, and returns the trial as it lands. Any ice loses a
// kilogram after `thaw_ticks`.
fn dropped(piece: Piece, side: Side, thaw_ticks: Int) -> Trial {
  var trial = holding([:flask])
  position = trial.rig.balloon(side).rim - Vector(20.0, 30.0)
  trial.pieces.push(Piece {
    ..piece,
    place: :flying(Flight { position, velocity: Vector(150.0, 300.0) }),
  })

  trial.first_throw = thaw_ticks - 90
  while trial.pieces[1].place is :flying(_) { trial.step() }
  trial
}

test "ice jolts by what it weighs as it lands, even if it melts on that very tick" {
  (side, other) = (each(Side.all), Piece { kind: each(Kind.all) })
  if other.kilograms() == 60 { return }
  plain = dropped(other, side, 1)
  for thaw_ticks in 1..=plain.tick {
    icy = dropped(ice_of(other.kilograms() + 1), side, thaw_ticks)
    expect icy.pieces[1].place == :basket(side) and icy.rig == plain.rig
  }
}

test "a sliver of ice barely stirs the basket that it lands in" {
  var trial = after(:diminishing_returns, [at(1.5, 2, 200, 530), at(26.0, 0, 1090, 380)])
  run_to_change(edit trial, 0)
  expect is_about(trial, 27.3) and trial.pieces[0].place == :basket(:far)
  expect trial.pieces[0].kilograms() == 9

  landed = trial.rig.balloon(:far).rim
  for _ in 0..180 {
    trial.step()
    shift = trial.rig.balloon(:far).rim - landed
    expect shift.y <= 1.0 and shift.x <= 3.0
  }
}

// Plays the last crossing, and brakes with the kettle, the ice and the goose at these times.
fn on_thin_ice(kettle: F64, ice: F64, goose: F64) -> Trial {
  replay(:thin_ice, [
    at(1.5, 1, 185, 500),
    at(kettle, 2, 215, 360),
    at(ice, 0, 185, 330),
    at(goose, 3, 115, 320),
  ])
}

test "ice that he has hugged down to size brakes him, and bursts no balloon" {
  trial = on_thin_ice(16.8, 18.9, 20.1)
  expect is_about(trial, 22.8) and arrives_at(trial, 99, "A")
}

test "half-melted ice doesn't brake him enough for a mark that he hasn't earned" {
  trial = on_thin_ice(16.9, 18.9, 19.9)
  expect is_about(trial, 22.8) and arrives_at(trial, 93, "A")
}

test "half-melted ice doesn't save a balloon that's bound for the spikes" {
  trial = on_thin_ice(16.6, 18.5, 20.3)
  expect is_about(trial, 22.4) and trial.outcome == Outcome.burst
}

test "a box weighs on its basket for four seconds, springs to the other, and stays there" {
  var trial = after(:spring_term, [at(1.5, 0, 210, 530)])
  run_to_change(edit trial, 0)
  landed = trial.tick
  expect is_about(trial, 2.6) and trial.pieces[0].place == :basket(:near)
  run_to(edit trial, 5.0)
  expect loads(trial) == (97, 18)

  run_to_change(edit trial, 0)
  expect trial.tick - landed == 4 * 180 and trial.unicycle == Unicycle {}
  expect trial.pieces[0].place is :flying(sprung)
    and sprung.position == trial.rig.balloon(:near).rim
  run_to(edit trial, 7.0)
  expect loads(trial) == (52, 18)

  run_to_change(edit trial, 0)
  expect is_about(trial, 8.4)
  for _ in 0..30 * 180 {
    expect trial.pieces[0].place == :basket(:far)
    trial.step()
  }
}

test "a box that's thrown ahead springs back, and brakes him" {
  trial = replay(:spring_term, [at(1.5, 1, 1100, 450), at(2.5, 0, 1090, 450)])
  expect trial.pieces[0].place == :basket(:near) and arrives_at(trial, 34, "A+")
}

// The ice goes ahead at 1.5 s, and the box goes behind him at this time.
pub fn after_late_box(seconds: F64) -> Trial {
  var trial = holding([:ice, :jack_in_the_box])
  play(edit trial, [at(1.5, 0, 1100, 430), at(seconds, 1, 190, 420)])
  run_out(edit trial)
  trial
}

test "a box that's waiting as he arrives is aboard, and never springs" {
  var trial = after_late_box(11.5)
  expect is_about(trial, 16.5) and arrives_at(trial, 61, "A+")
  for _ in 0..10 * 180 {
    expect trial.pieces[1].place == :basket(:near)
    trial.step()
  }
}

test "a box that's in mid-spring as he arrives costs a mark" {
  trial = after_late_box(11.0)
  expect arrives_at(trial, 85, "A") and trial.pieces[1].place is :flying(_)
}

test "he isn't stranded while a box is waiting to spring" {
  var trial = holding([:jack_in_the_box])
  throw_to(edit trial, 0, :near)
  run_to(edit trial, 5.0)
  expect trial.pieces[0].is_wound() and trial.unicycle.along == peg and trial.outcome is none
}

test "a spring can hit him as soon as it has left the basket" {
  var trial =
    Trial(Setup { pieces: [Piece { kind: :jack_in_the_box, place: :basket(:far), countdown: 0 }] })

  trial.unicycle.along = 0.92
  trial.rig = Rig(490.0, trial.pieces, 920, Weather {})
  run_out(edit trial)
  expect trial.seconds() < 0.5 and remarks.remark(1, trial) == "jack-in-the-box returned."
}

// He's set rolling back by hand, at this many centimeters a second.
pub fn rolling_back(kinds: [Kind], along: F64, speed: Int) -> Trial {
  var trial = holding(kinds)
  trial.unicycle = Unicycle { along, speed: -F64(speed) / 2.0 }
  trial
}
