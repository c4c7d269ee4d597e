import random
import ../drawing/arc { promise }
import ./crossings { Crossing }
import ./equipment { Side }
import ./playing { after, holding, play, run_to, run_to_change, settled }
import ./remarks
import ./solutions { at }
import ./trial { Setup }
import ./weather { Weather }

fn arc_in(weather: Weather) -> Forecast {
  forecast(holding([:flask], weather: weather), 0, Vector(800.0, 500.0))
}

test "a wind of 100 has bent the arc by 50 after one second" {
  shift = arc_in(Weather { breeze: -100.0 }).lob.path[180] - arc_in(Weather {}).lob.path[180]
  expect (shift.x + 50.0).abs() < 6.0 and shift.y.abs() < 6.0
}

test "the arc allows for a gust that hasn't begun yet" {
  gusty = Weather { gusts: 200.0 }
  expect gusty.wind(0) == 0.0
  expect arc_in(gusty).lob.path[180].x > arc_in(Weather {}).lob.path[180].x + 25.0
}

test "the arc rises over a burner" {
  expect arc_in(Weather { burner_x: 600.0 }).lob.path[180].y
    < arc_in(Weather {}).lob.path[180].y - 50.0
}

test "the arc says where the piece will end up" {
  trial = holding([:anvil])
  expect forecast(trial, 0, trial.rig.balloon(:far).rim).lob.landing == :basket(:far)
  expect forecast(trial, 0, Vector(800.0, 500.0)).lob.landing == :lost
}

// A throw's outlook, and the label that the player reads.
fn marking(trial: Trial, index: Int, target: Vector) -> (Outlook, Text) {
  foreseen = forecast(trial, index, target)
  (foreseen.outlook, promise(foreseen))
}

test "an arc that ends before its piece comes down isn't green" {
  setup = Setup {
    pieces: [Piece { kind: :goose }],
    level: 760.0,
    weather: Weather { burner_x: 470.0 },
  }

  arc = forecast(Trial(setup), 0, Vector(470.0, 0.0))
  expect arc.lob.landing is :flying(_) and promise(arc) == "a miss"
  expect arc.lob.path.size == 20 * 180 and arc.outlook is :misses
}

test "the arc warns that the microscope will cost him the anvil" {
  var trial = after(:first_principles, [at(1.0, 0, 900, 100)])
  run_to(edit trial, 1.5)
  expect marking(trial, 1, Vector(1090.0, 440.0))
    == (:loses(:anvil), "far basket, but loses the anvil")
  expect marking(trial, 2, Vector(700.0, 440.0)) == (:misses, "a miss")
  expect settled(trial).pieces[0].place == :basket(:far)
  trial.throw(1, Vector(1090.0, 440.0))
  expect settled(trial).pieces[..2].map(piece => piece.place) == [:lost, :basket(:far)]
}

test "the arc warns if an earlier throw will hit him after this one has landed" {
  var trial = after(:first_principles, [at(1.0, 1, 440, 100)])
  run_to(edit trial, 1.5)
  expect marking(trial, 0, Vector(200.0, 440.0)) == (:hits_him, "mind his head!")
  trial.throw(0, Vector(200.0, 440.0))
  run_to_change(edit trial, 0)
  expect trial.pieces[0].place == :basket(:near) and trial.outcome is none
  expect remarks.remark(1, settled(trial)) == "microscope returned."
}

test "an earlier piece needs no warning if it still lands aboard, or would miss anyway" {
  far = Vector(1090.0, 440.0)
  var trial = after(:first_principles, [at(1.0, 0, 1090, 440)])
  run_to(edit trial, 1.5)
  expect marking(trial, 1, far) == (:safe, "far basket")
  trial.throw(1, far)
  expect settled(trial).pieces[..2].all(piece => piece.place == :basket(:far))

  var careless = after(:first_principles, [at(1.0, 2, 700, 440)])
  run_to(edit careless, 1.5)
  expect marking(careless, 0, far) == (:safe, "far basket")
}

test "of two lost pieces that weigh the same, the arc names the first on the tags" {
  var trial = after(:publish, [at(0.0, 0, 250, 380), at(0.1, 3, 960, 360), at(0.2, 2, 940, 100)])
  run_to(edit trial, 0.3)
  expect marking(trial, 1, Vector(910.0, 230.0)).1.ends_with("but loses the kettle")
  expect settled(trial).pieces[2..4].all(piece => piece.place is not :lost)
  trial.throw(1, Vector(910.0, 230.0))
  expect settled(trial).pieces[2..4].all(piece => piece.place is :lost)
}

test "the arc names the heavier of two lost pieces by what the ice weighs now" {
  (melted, name) = each((0, "ice"), (20, "safe"))
  var trial = Trial(Setup {
    pieces: [
      Piece { kind: :ice, kilograms_melted: melted },
      Piece { kind: :safe },
      Piece { kind: :anvil },
    ],
    level: 540.0,
  })

  for index in 0..2 { trial.throw(index, Vector(920.0, 140.0)) }
  run_to(edit trial, 0.4)
  expect marking(trial, 2, Vector(200.0, 470.0)).1 == "near basket, but loses the {name}"
  expect settled(trial).pieces[..2].all(piece => piece.place is :basket(_))
  trial.throw(2, Vector(200.0, 470.0))
  expect settled(trial).pieces[..2].all(piece => piece.place is :lost)
}

test "ice that will melt away in the air is a red miss, and ice that just gets there is green" {
  (seconds, expected) =
    each((31.2, (Outlook.misses, "a miss")), (29.5, (Outlook.safe, "far basket")))
  var trial = after(:diminishing_returns, [at(1.5, 1, 1100, 430)])
  run_to(edit trial, seconds)
  expect marking(trial, 0, Vector(1090.0, 400.0)) == expected
}

test "the arc follows a box through its spring, and the box goes just where the dots went" {
  var trial = holding([:jack_in_the_box, :microscope])
  run_to(edit trial, 1.5)
  target = Vector(210.0, 530.0)
  expect marking(trial, 0, target) == (:safe, "near basket, then far basket")

  arc = forecast(trial, 0, target)
  trial.throw(0, target)
  var flown = List<Vector>()
  for _ in 0..20 * 180 {
    if trial.pieces[0].place is :flying(flight) { flown.push(flight.position) }
    trial.step()
  }

  expect arc.spring is some(leg) and flown == arc.lob.path + leg.path
}

fn gusty_box(seconds: F64) -> Trial {
  var trial = holding([:jack_in_the_box, :microscope], weather: Crossing.gusts.setup().weather)
  run_to(edit trial, seconds)
  trial
}

test "a box whose spring will miss has a red arc" {
  expect marking(gusty_box(5.5), 0, Vector(200.0, 530.0)) == (:misses, "near basket, then a miss")
}

test "the arc warns that a throw will spoil a waiting box's spring" {
  var trial = gusty_box(3.0)
  expect marking(trial, 0, Vector(200.0, 530.0)).0 == :safe
  trial.throw(0, Vector(200.0, 530.0))
  run_to(edit trial, 6.0)
  expect trial.pieces[0].is_wound()
  expect marking(trial, 1, Vector(1080.0, 450.0))
    == (:loses(:jack_in_the_box), "far basket, but loses the jack-in-the-box")

  is_let_go = each(true, false)
  if is_let_go { trial.throw(1, Vector(1080.0, 450.0)) }
  run_to(edit trial, 12.0)
  expect trial.pieces[0].place == if is_let_go { :lost } else { :basket(:far) }
}

test "a box that he'll arrive before has the plain label" {
  var trial = holding([:ice, :jack_in_the_box])
  play(edit trial, [at(1.5, 0, 1100, 430)])
  run_to(edit trial, 11.5)
  expect marking(trial, 1, Vector(190.0, 420.0)) == (:safe, "near basket")
}

// Plays twenty seconds. Returns where each piece that was in the air or waiting to spring came down
// each time, and whether anything hit him. A piece that hasn't finished by then counts as lost.
fn play_out(take trial: Trial) -> (Map<Int, List<Place>>, Bool) {
  var stops = Map<Int, List<Place>>()
  for index, piece in trial.pieces {
    if piece.place is :flying(_) { stops[index] = [] }
    if piece.is_wound() { stops[index] = [piece.place] }
  }

  var was_flying = trial.pieces.map(piece => piece.place is :flying(_))
  for _ in 0..20 * 180 {
    trial.step()
    for index, piece in trial.pieces {
      is_followed = piece.kind is :jack_in_the_box or stops.get(index)?.size == 0
      if was_flying[index] and piece.place is not :flying(_) and is_followed {
        if edit stops.get(index) is some(places) { places.push(piece.place) }
      }

      was_flying[index] = piece.place is :flying(_)
    }
  }

  for index in stops.keys() {
    piece = trial.pieces[index]
    is_unfinished = piece.place is :flying(_) or (piece.is_wound() and trial.outcome is none)
    if stops.get(index)?.size == 0 or (piece.kind is :jack_in_the_box and is_unfinished) {
      stops.get_or_insert(index, []).push(:lost)
    }
  }

  (stops, trial.take_events().any(event => event.happening is :met(:head)))
}

fn ends_aboard(stops: Map<Int, List<Place>>, index: Int) -> Bool {
  stops.get(index)?.last() is some(place) and place is not :lost
}

table words_for(landing: Place) -> Str {
  :basket(:near) => "near basket"
  :basket(:far)  => "far basket"
  :rope(_)       => "hooks the rope"
  :held          => "he scoops it up"
  else           => "a miss"
}

// The label that an arc should have, found by playing on both with its throw and without it.
fn true_label(now: Trial, index: Int, target: Vector) -> Text {
  var launched = copy now
  launched.throw(index, target)
  (stops, was_hit) = play_out(launched)
  if was_hit { return "mind his head!" }
  landings = (stops.get(index) else []).map(place => Text(words_for(place))).join(", then ")
  if not ends_aboard(stops, index) { return landings }

  unthrown = play_out(now).0
  lost =
    unthrown.keys().filter(other => ends_aboard(unthrown, other) and not ends_aboard(stops, other))
  named = lost.min_by(other => (-now.pieces[other].kilograms(), other))
  warning = named.map(other => ", but loses the {now.pieces[other].kind.noun()}") else ""
  "{landings}{warning}"
}

test "whatever is in the air, the label says what really happens" {
  set_time_limit(120s)
  var rng = random.new(1), labels = List<Text>()
  for round in 0..450 {
    var trial = Trial(Crossing.all[round % 9].setup())
    for _ in 0..7 {
      for _ in 0..rng.below(70) { trial.step() }
      index = rng.below(trial.pieces.size)
      if not trial.can_throw(index) { continue }

      // Most targets are misses, so he takes the first of several that would land aboard.
      targets = List.filled_by(12, _ => Vector(F64(rng.below(1281)), F64(rng.below(500))))
      target = targets.first_where(point => forecast(trial, index, point).lob.landing != :lost)
        else targets[0]
      label = promise(forecast(trial, index, target))
      expect label == true_label(trial, index, target)
      labels.push(label)
      trial.throw(index, target)
    }
  }

  // The trials above have to have met each warning.
  for words in ["head", "miss", "but loses"] {
    expect labels.count(label => label.contains(words)) >= 10
  }
}

test "with ice melting and a box waiting, the label says what really happens" {
  set_time_limit(5m)
  var rng = random.new(2), labels = List<Text>()
  for round in 0..360 {
    var trial = Trial(Crossing.all[9 + round % 6].setup())
    for _ in 0..7 {
      for _ in 0..rng.below(if rng.chance(0.15) { 30 * 180 } else { 400 }) { trial.step() }
      index = rng.below(trial.pieces.size)
      if not trial.can_throw(index) { continue }

      rim = trial.rig.balloon(Side.all[rng.below(2)]).rim
      target = rim + Vector(F64(rng.between(-60, 60)), F64(rng.between(-60, 10)))
      label = promise(forecast(trial, index, target))
      expect label == true_label(trial, index, target)
      labels.push(label)
      trial.throw(index, target)
    }
  }

  for words in ["then near", "then far", "then a miss", "loses the jack-in-the-box"] {
    expect labels.count(label => label.contains(words)) >= 10
  }
}
