// These compare the canvas's own pixels with a throw that's really made, and not with a forecast.
import random
import test_tabs { BrowserTab, css, wait }
import ../player { aim, color_at, open_game, reading, throw, tray, turn_to }
import ../rules/crossings { Crossing }
import ../rules/equipment { Kind, Piece, Side }
import ../rules/remarks
import ../rules/trial { Setup, Trial }
import ../rules/weather { Weather }

with test_tabs

type Ink = green | amber | red

// A piece that has been aimed at `target` for the first second of a crossing.
data Shot { crossing: Crossing, index: Int, target: Vector }

const to_far_basket = Shot { crossing: :first_principles, index: 0, target: Vector(1075.0, 400.0) }
const to_near_basket = Shot { crossing: :gusts, index: 0, target: Vector(160.0, 470.0) }
const over_burner = Shot { crossing: :hot_air, index: 4, target: Vector(925.0, 430.0) }
const to_rope = Shot { crossing: :kettles, index: 1, target: Vector(800.0, 470.0) }
const blown_short = Shot { crossing: :stiff_breeze, index: 3, target: Vector(1080.0, 430.0) }
const off_eraser = Shot { crossing: :errata, index: 0, target: Vector(1075.0, 430.0) }
const to_his_head = Shot { crossing: :first_principles, index: 2, target: Vector(465.0, 300.0) }

fn line_up(shot: Shot) -> BrowserTab {
  tab = open_game()

  // With two pixels to a unit, even a thin line has some of its own color.
  tab.resize(1366, 900, pixel_ratio: 2.0)
  turn_to(tab, shot.crossing)
  tab.click(css(".tray button:nth-child({shot.index + 1})"))
  aim(tab, shot.target.x, shot.target.y)
  wait(1s)
  tab
}

// Where the piece is at each tick, and the trial as it lands.
fn real_flight(shot: Shot) -> (List<Vector>, Trial) {
  var trial = Trial(shot.crossing.setup()), path = List<Vector>()
  for _ in 0..180 { trial.step() }
  trial.throw(shot.index, shot.target)
  while trial.pieces[shot.index].place is :flying(flight) {
    path.push(flight.position)
    trial.step()
  }

  (path, trial)
}

fn ink_at(tab: BrowserTab, point: Vector) -> Ink? {
  color = color_at(tab, "#scene", point.x, point.y)
  match (color.r, color.g, color.b) {
    (31, 122, 77) => Ink.green
    (201, 134, 0) => Ink.amber
    (194, 54, 43) => Ink.red
    else => none
  }
}

// Whether there are green dashes just under a basket whose rim is at `rim`.
fn is_outlined(tab: BrowserTab, rim: Vector) -> Bool {
  floor = List.filled_by(22, step => rim + Vector(4.0 * F64(step) - 42.0, 59.0))
  floor.count(point => ink_at(tab, point) == Ink.green) is 9..=15
}

test "the dots follow the whole flight, and are green only if the piece will stay aboard" {
  set_time_limit(120s)
  (shot, color, words, fate) = each(
    (to_far_basket, Ink.green, "far basket", "anvil far basket"),
    (to_near_basket, Ink.green, "near basket", "microscope near basket"),
    (over_burner, Ink.green, "far basket", "flask far basket"),
    (to_rope, Ink.green, "hooks the rope", "kettle on the rope"),
    (blown_short, Ink.red, "a miss", "flask lost"),
    (off_eraser, Ink.red, "a miss", "anvil lost"),
    (to_his_head, Ink.red, "mind his head!", "globe lost"),
  )
  tab = line_up(shot)
  (path, _) = real_flight(shot)
  expect path.size > 150 and reading(tab, "#aim") == "Aim: {words}"
  for tick in 8..path.size by 8 {
    if 0.0 < path[tick].y < 719.0 { expect ink_at(tab, path[tick]) == color }
  }

  // The crosshair's arms.
  for offset in [Vector(-13.0, 0.0), Vector(13.0, 0.0), Vector(0.0, -13.0), Vector(0.0, 13.0)] {
    expect ink_at(tab, shot.target + offset) == color
  }

  throw(tab, shot.target.x, shot.target.y)
  wait(1s * path.size / 180 + 100ms)
  expect tray(tab)[shot.index] == fate
}

test "the dashed basket is where the real one will be when the piece gets there" {
  set_time_limit(120s)
  (shot, side, other) =
    each((to_far_basket, Side.far, Side.near), (to_near_basket, Side.near, Side.far))
  tab = line_up(shot)
  (_, landed) = real_flight(shot)
  rim = landed.rig.balloon(side).rim
  expect is_outlined(tab, rim)
  expect not is_outlined(tab, Trial(shot.crossing.setup()).rig.balloon(side).rim)
  expect not is_outlined(tab, landed.rig.balloon(other).rim)

  // Its two walls fix it from left to right.
  for way in [-1.0, 1.0] {
    wall = List.filled_by(
      11,
      step => rim + Vector(way * (56.0 - F64(step) / 3.0), 23.0 + 3.0 * F64(step)),
    )
    expect wall.count(point => ink_at(tab, point) == Ink.green) >= 4
  }
}

test "the arc warns if an earlier throw will hit him before this one lands" {
  tab = line_up(to_his_head)
  throw(tab, to_his_head.target.x, to_his_head.target.y)
  wait(300ms)
  aim(tab, to_far_basket.target.x, to_far_basket.target.y)
  expect reading(tab, "#aim") == "Aim: mind his head!"
}

test "an arc that ends before its piece comes down isn't green" {
  setup = Setup {
    pieces: [Piece { kind: :goose }],
    level: 760.0,
    weather: Weather { burner_x: 470.0 },
  }

  arc = forecast.forecast(Trial(setup), 0, Vector(470.0, 0.0))
  expect arc.lob.landing is :flying(_) and promise(arc) == "a miss"
  expect arc.lob.path.size == 20 * 180 and color_of(arc.outlook) == ink.red
}

// The first crossing at 1.5 s, if a piece was thrown at 1.0 s.
fn after_throwing(index: Int, target: Vector) -> Trial {
  var trial = Trial(Crossing.first_principles.setup())
  for _ in 0..180 { trial.step() }
  trial.throw(index, target)
  for _ in 0..90 { trial.step() }
  trial
}

fn settled(take trial: Trial) -> Trial {
  while trial.pieces.any(piece => piece.place is :flying(_)) { trial.step() }
  trial
}

fn marking(trial: Trial, index: Int, target: Vector) -> (Literal, Text) {
  arc = forecast.forecast(trial, index, target)
  (color_of(arc.outlook), promise(arc))
}

test "the arc warns that the microscope will cost him the anvil" {
  var trial = after_throwing(0, Vector(900.0, 100.0))
  expect marking(trial, 1, Vector(1090.0, 440.0)) == (ink.amber, "far basket, but loses the anvil")
  expect marking(trial, 2, Vector(700.0, 440.0)) == (ink.red, "a miss")
  expect settled(trial).pieces[0].place == :basket(:far)
  trial.throw(1, Vector(1090.0, 440.0))
  expect settled(trial).pieces[..2].map(piece => piece.place) == [:lost, :basket(:far)]
}

test "the arc warns if an earlier throw will hit him after this one has landed" {
  var trial = after_throwing(1, Vector(440.0, 100.0))
  expect marking(trial, 0, Vector(200.0, 440.0)) == (ink.red, "mind his head!")
  trial.throw(0, Vector(200.0, 440.0))
  while trial.pieces[0].place is :flying(_) { trial.step() }
  expect trial.pieces[0].place == :basket(:near) and trial.outcome is none
  expect remarks.remark(1, settled(trial)) == "microscope returned."
}

test "an earlier piece needs no warning if it still lands aboard, or would miss anyway" {
  far = Vector(1090.0, 440.0)
  var trial = after_throwing(0, far)
  expect marking(trial, 1, far) == (ink.green, "far basket")
  trial.throw(1, far)
  expect settled(trial).pieces[..2].all(piece => piece.place == :basket(:far))
  expect marking(after_throwing(2, Vector(700.0, 440.0)), 0, far) == (ink.green, "far basket")
}

test "of two lost pieces that weigh the same, the arc names the first on the tags" {
  var trial = Trial(Crossing.publish.setup())
  for (index, x, y) in [(0, 250.0, 380.0), (3, 960.0, 360.0), (2, 940.0, 100.0)] {
    trial.throw(index, Vector(x, y))
    for _ in 0..18 { trial.step() }
  }

  expect marking(trial, 1, Vector(910.0, 230.0)).1.ends_with("but loses the kettle")
  expect settled(trial).pieces[2..4].all(piece => piece.place is not :lost)
  trial.throw(1, Vector(910.0, 230.0))
  expect settled(trial).pieces[2..4].all(piece => piece.place is :lost)
}

test "the page draws that warning in amber, reads it out, explains it and allows the throw" {
  set_time_limit(120s)
  tab = line_up(Shot { crossing: :first_principles, index: 0, target: Vector(900.0, 100.0) })
  expect reading(tab, "#aim") == "Aim: far basket"
  expect ink_at(tab, Vector(913.0, 100.0)) == Ink.green
  throw(tab, 900.0, 100.0)
  wait(400ms)
  aim(tab, 1090.0, 440.0)
  wait(100ms)
  expect reading(tab, "#aim") == "Aim: far basket, but loses the anvil"
  expect ink_at(tab, Vector(1103.0, 440.0)) == Ink.amber

  throw(tab, 1090.0, 440.0)
  wait(4s)
  expect tray(tab)[..2] == ["anvil lost", "microscope far basket"]
  tab.click("Help")
  expect tab.has_text(css("dialog"), "Amber")
}

// A trial that has been left alone for this many tenths of a second.
fn after_waiting(kinds: [Kind], tenths: Int, weather: Weather = Weather {}) -> Trial {
  var trial = Trial(Setup { pieces: kinds.map(kind => Piece { kind }), weather })
  pass(edit trial, tenths)
  trial
}

fn pass(edit trial: Trial, tenths: Int) {
  for _ in 0..18 * tenths { trial.step() }
}

test "the arc follows a box through its spring, and the box goes just where the dots went" {
  var trial = after_waiting([:jack_in_the_box, :microscope], 15)
  target = Vector(210.0, 530.0)
  expect marking(trial, 0, target) == (ink.green, "near basket, then far basket")

  arc = forecast.forecast(trial, 0, target)
  trial.throw(0, target)
  var flown = List<Vector>()
  for _ in 0..20 * 180 {
    if trial.pieces[0].place is :flying(flight) { flown.push(flight.position) }
    trial.step()
  }

  expect arc.spring is some(leg) and flown == arc.lob.path + leg.path
}

test "the page draws a spring in hollow dots, and outlines both baskets" {
  set_time_limit(120s)
  shot = Shot { crossing: :spring_term, index: 0, target: Vector(210.0, 530.0) }
  tab = line_up(shot)
  expect reading(tab, "#aim") == "Aim: near basket, then far basket"
  (lob, landed) = real_flight(shot)
  expect ink_at(tab, lob[96]) == Ink.green and is_outlined(tab, landed.rig.balloon(:near).rim)

  var trial = copy landed, spring = List<Vector>()
  while trial.pieces[0].place != :basket(:far) {
    if trial.pieces[0].place is :flying(flight) { spring.push(flight.position) }
    trial.step()
  }

  expect spring.size > 300 and is_outlined(tab, trial.rig.balloon(:far).rim)
  for tick in 96..spring.size by 8 {
    expect ink_at(tab, spring[tick]) is none
    expect ink_at(tab, spring[tick] + Vector(0.0, 4.5)) == Ink.green
  }
}

fn gusty_box(tenths: Int) -> Trial {
  after_waiting([:jack_in_the_box, :microscope], tenths, weather: Crossing.gusts.setup().weather)
}

test "a box whose spring will miss has a red arc" {
  expect marking(gusty_box(55), 0, Vector(200.0, 530.0)) == (ink.red, "near basket, then a miss")
}

test "the arc warns that a throw will spoil a waiting box's spring" {
  var trial = gusty_box(30)
  expect marking(trial, 0, Vector(200.0, 530.0)).0 == ink.green
  trial.throw(0, Vector(200.0, 530.0))
  pass(edit trial, 30)
  expect trial.pieces[0].is_wound()
  expect marking(trial, 1, Vector(1080.0, 450.0))
    == (ink.amber, "far basket, but loses the jack-in-the-box")

  is_let_go = each(true, false)
  if is_let_go { trial.throw(1, Vector(1080.0, 450.0)) }
  pass(edit trial, 60)
  expect trial.pieces[0].place == if is_let_go { :lost } else { :basket(:far) }
}

test "a box that he'll arrive before has the plain label" {
  var trial = after_waiting([:ice, :jack_in_the_box], 15)
  trial.throw(0, Vector(1100.0, 430.0))
  pass(edit trial, 100)
  expect marking(trial, 1, Vector(190.0, 420.0)) == (ink.green, "near basket")
}

test "ice that will melt away in the air is a red miss, and ice that just gets there is green" {
  (tenths, expected) = each((297, (ink.red, "a miss")), (280, (ink.green, "far basket")))
  var trial = after_waiting([:ice, :microscope, :globe], 15)
  trial.throw(1, Vector(1100.0, 430.0))
  pass(edit trial, tenths)
  expect marking(trial, 0, Vector(1090.0, 400.0)) == expected
}

test "even the longest label stays on the sheet, wherever the arc is" {
  label = each(
    "he scoops it up, but loses the microscope",
    "near basket, then near basket, but loses the microscope",
  )
  middle = label_middle(label, Vector(each(-50.0, 120.0, 1160.0, 1330.0), each(-300.0, 500.0)))
  half = lettering.width(label, label_size) / 2.0
  expect half < middle.x < 1280.0 - half and 100.0 < middle.y < 700.0
}

// Plays twenty seconds. Returns where each piece that was in the air or waiting to spring came down
// each time, and whether anything hit him. A piece that hasn't finished by then counts as lost.
fn play_out(take trial: Trial) -> (Map<Int, List<Place>>, Bool) {
  var stops = Map<Int, List<Place>>()
  for index, piece in trial.pieces {
    if piece.place is :flying(_) { stops[index] = [] }
    if piece.is_wound() { stops[index] = [piece.place] }
  }

  var was_flying = trial.pieces.map(piece => piece.place is :flying(_))
  for _ in 0..20 * 180 {
    trial.step()
    for index, piece in trial.pieces {
      is_followed = piece.kind is :jack_in_the_box or stops.get(index)?.size == 0
      if was_flying[index] and piece.place is not :flying(_) and is_followed {
        if edit stops.get(index) is some(places) { places.push(piece.place) }
      }

      was_flying[index] = piece.place is :flying(_)
    }
  }

  for index in stops.keys() {
    piece = trial.pieces[index]
    is_unfinished = piece.place is :flying(_) or (piece.is_wound() and trial.outcome is none)
    if stops.get(index)?.size == 0 or (piece.kind is :jack_in_the_box and is_unfinished) {
      stops.get_or_insert(index, []).push(:lost)
    }
  }

  (stops, trial.take_events().any(event => event.happening is :met(:head)))
}

fn ends_aboard(stops: Map<Int, List<Place>>, index: Int) -> Bool {
  stops.get(index)?.last() is some(place) and place is not :lost
}

// The label that an arc should have, found by playing on both with its throw and without it.
fn true_label(now: Trial, index: Int, target: Vector) -> Text {
  var thrown = copy now
  thrown.throw(index, target)
  (stops, is_hit) = play_out(thrown)
  if is_hit { return "mind his head!" }
  landings = (stops.get(index) else []).map(place => Text(destination(place))).join(", then ")
  if not ends_aboard(stops, index) { return landings }

  unthrown = play_out(now).0
  lost =
    unthrown.keys().filter(other => ends_aboard(unthrown, other) and not ends_aboard(stops, other))
  named = lost.min_by(other => (-now.pieces[other].kilograms(), other))
  warning = named.map(other => ", but loses the {now.pieces[other].kind.noun()}") else ""
  "{landings}{warning}"
}

test "whatever is in the air, the label says what really happens" {
  set_time_limit(120s)
  var rng = random.new(1), labels = List<Text>()
  for round in 0..450 {
    var trial = Trial(Crossing.all[round % 9].setup())
    for _ in 0..7 {
      for _ in 0..rng.below(70) { trial.step() }
      index = rng.below(trial.pieces.size)
      if not trial.can_throw(index) { continue }

      // Most targets are misses, so he takes the first of several that would land aboard.
      targets = List.filled_by(12, _ => Vector(F64(rng.below(1281)), F64(rng.below(500))))
      target = targets.first_where(
        point => forecast.forecast(trial, index, point).lob.landing != :lost
      ) else targets[0]
      label = promise(forecast.forecast(trial, index, target))
      expect label == true_label(trial, index, target)
      labels.push(label)
      trial.throw(index, target)
    }
  }

  // The trials above have to have met each warning.
  for words in ["head", "miss", "but loses"] {
    expect labels.count(label => label.contains(words)) >= 10
  }
}

test "with ice melting and a box waiting, the label says what really happens" {
  set_time_limit(5m)
  var rng = random.new(2), labels = List<Text>()
  for round in 0..360 {
    var trial = Trial(Crossing.all[9 + round % 6].setup())
    for _ in 0..7 {
      for _ in 0..rng.below(if rng.chance(0.15) { 30 * 180 } else { 400 }) { trial.step() }
      index = rng.below(trial.pieces.size)
      if not trial.can_throw(index) { continue }

      rim = trial.rig.balloon(Side.all[rng.below(2)]).rim
      target = rim + Vector(F64(rng.between(-60, 60)), F64(rng.between(-60, 10)))
      label = promise(forecast.forecast(trial, index, target))
      expect label == true_label(trial, index, target)
      labels.push(label)
      trial.throw(index, target)
    }
  }

  for words in ["then near", "then far", "then a miss", "loses the jack-in-the-box"] {
    expect labels.count(label => label.contains(words)) >= 10
  }
}

test "the arc names the heavier of two lost pieces by what the ice weighs now" {
  (melted, name) = each((0, "ice"), (20, "safe"))
  var trial = Trial(Setup {
    pieces: [
      Piece { kind: :ice, kilograms_melted: melted },
      Piece { kind: :safe },
      Piece { kind: :anvil },
    ],
    level: 540.0,
  })

  for index in 0..2 { trial.throw(index, Vector(920.0, 140.0)) }
  pass(edit trial, 4)
  expect marking(trial, 2, Vector(200.0, 470.0)).1 == "near basket, but loses the {name}"
  expect settled(trial).pieces[..2].all(piece => piece.place is :basket(_))
  trial.throw(2, Vector(200.0, 470.0))
  expect settled(trial).pieces[..2].all(piece => piece.place is :lost)
}
