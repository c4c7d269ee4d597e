// These compare the canvas's own pixels with a throw that's really made, and not with a forecast.
import test_tabs { BrowserTab, css, wait }
import ../player { aim, open_game, reading, rgb_at, throw, tray, turn_to }
import ../rules/crossings { Crossing }
import ../rules/equipment { Kind, Side }
import ../rules/playing { after, run_to }
import ../rules/solutions { at }
import ../rules/trial { Trial }

with test_tabs

test "an arc is red for a knock or a miss, amber for another piece's loss, and otherwise green" {
  expect color_of(:hits_him) == ink.red and color_of(:misses) == ink.red
  expect color_of(:loses(each(Kind.all))) == ink.amber and color_of(:safe) == ink.green
}

type Ink = green | amber | red

// A piece that has been aimed at `target` for the first second of a crossing.
data Shot { crossing: Crossing, index: Int, target: Vector }

const to_far_basket = Shot { crossing: :first_principles, index: 0, target: Vector(1075.0, 400.0) }
const to_near_basket = Shot { crossing: :gusts, index: 0, target: Vector(160.0, 470.0) }
const over_burner = Shot { crossing: :hot_air, index: 4, target: Vector(925.0, 430.0) }
const to_rope = Shot { crossing: :kettles, index: 1, target: Vector(800.0, 470.0) }
const blown_short = Shot { crossing: :stiff_breeze, index: 3, target: Vector(1080.0, 430.0) }
const off_eraser = Shot { crossing: :errata, index: 0, target: Vector(1075.0, 430.0) }
const to_his_head = Shot { crossing: :first_principles, index: 2, target: Vector(465.0, 300.0) }

fn line_up(shot: Shot) -> BrowserTab {
  tab = open_game()

  // With two pixels to a unit, even a thin line has some of its own color.
  tab.resize(1366, 900, pixel_ratio: 2.0)
  turn_to(tab, shot.crossing)
  tab.click(css(".tray button:nth-child({shot.index + 1})"))
  aim(tab, shot.target.x, shot.target.y)
  wait(1s)
  tab
}

// Where the piece is at each tick, and the trial as it lands.
fn real_flight(shot: Shot) -> (List<Vector>, Trial) {
  var trial = Trial(shot.crossing.setup()), path = List<Vector>()
  run_to(edit trial, 1.0)
  trial.throw(shot.index, shot.target)
  while trial.pieces[shot.index].place is :flying(flight) {
    path.push(flight.position)
    trial.step()
  }

  (path, trial)
}

fn ink_at(tab: BrowserTab, point: Vector) -> Ink? {
  match rgb_at(tab, point) {
    (31, 122, 77) => Ink.green
    (201, 134, 0) => Ink.amber
    (194, 54, 43) => Ink.red
    else => none
  }
}

// Whether there are green dashes just under a basket whose rim is at `rim`.
fn is_outlined(tab: BrowserTab, rim: Vector) -> Bool {
  floor = List.filled_by(22, step => rim + Vector(4.0 * F64(step) - 42.0, 59.0))
  floor.count(point => ink_at(tab, point) == Ink.green) is 9..=15
}

test "the dots follow the whole flight, and are green only if the piece will stay aboard" {
  set_time_limit(120s)
  (shot, color, words, fate) = each(
    (to_far_basket, Ink.green, "far basket", "anvil far basket"),
    (to_near_basket, Ink.green, "near basket", "microscope near basket"),
    (over_burner, Ink.green, "far basket", "flask far basket"),
    (to_rope, Ink.green, "hooks the rope", "kettle on the rope"),
    (blown_short, Ink.red, "a miss", "flask lost"),
    (off_eraser, Ink.red, "a miss", "anvil lost"),
    (to_his_head, Ink.red, "mind his head!", "globe lost"),
  )
  tab = line_up(shot)
  (path, _) = real_flight(shot)
  expect path.size > 150 and reading(tab, "#aim") == "Aim: {words}"
  for tick in 8..path.size by 8 {
    if 0.0 < path[tick].y < 719.0 { expect ink_at(tab, path[tick]) == color }
  }

  // The crosshair's arms.
  for offset in [Vector(-13.0, 0.0), Vector(13.0, 0.0), Vector(0.0, -13.0), Vector(0.0, 13.0)] {
    expect ink_at(tab, shot.target + offset) == color
  }

  throw(tab, shot.target.x, shot.target.y)
  wait(1s * path.size / 180 + 100ms)
  expect tray(tab)[shot.index] == fate
}

test "the dots on the canvas are where a flask really flies in a headwind" {
  tab = open_game()
  tab.click("2. A Stiff Breeze")
  tab.click("flask 10 kg")
  aim(tab, 1080.0, 430.0)
  wait(1s)

  var real = after(:stiff_breeze, [at(1.0, 3, 1080, 430)])
  for _ in 0..6 {
    for _ in 0..40 { real.step() }
    :flying(flight) = real.pieces[3].place else panic("the flask has landed")
    expect rgb_at(tab, flight.position) == (194, 54, 43)
  }
}

test "the dashed basket is where the real one will be when the piece gets there" {
  set_time_limit(120s)
  (shot, side, other) =
    each((to_far_basket, Side.far, Side.near), (to_near_basket, Side.near, Side.far))
  tab = line_up(shot)
  (_, landed) = real_flight(shot)
  rim = landed.rig.balloon(side).rim
  expect is_outlined(tab, rim)
  expect not is_outlined(tab, Trial(shot.crossing.setup()).rig.balloon(side).rim)
  expect not is_outlined(tab, landed.rig.balloon(other).rim)

  // Its two walls fix it from left to right.
  for way in [-1.0, 1.0] {
    wall = List.filled_by(
      11,
      step => rim + Vector(way * (56.0 - F64(step) / 3.0), 23.0 + 3.0 * F64(step)),
    )
    expect wall.count(point => ink_at(tab, point) == Ink.green) >= 4
  }
}

test "the arc warns if an earlier throw will hit him before this one lands" {
  tab = line_up(to_his_head)
  throw(tab, to_his_head.target.x, to_his_head.target.y)
  wait(300ms)
  aim(tab, to_far_basket.target.x, to_far_basket.target.y)
  expect reading(tab, "#aim") == "Aim: mind his head!"
}

test "a throw that will cost another piece is drawn in amber, read out and allowed" {
  set_time_limit(120s)
  tab = line_up(Shot { crossing: :first_principles, index: 0, target: Vector(900.0, 100.0) })
  expect reading(tab, "#aim") == "Aim: far basket"
  expect ink_at(tab, Vector(913.0, 100.0)) == Ink.green
  throw(tab, 900.0, 100.0)
  wait(400ms)
  aim(tab, 1090.0, 440.0)
  wait(100ms)
  expect reading(tab, "#aim") == "Aim: far basket, but loses the anvil"
  expect ink_at(tab, Vector(1103.0, 440.0)) == Ink.amber

  throw(tab, 1090.0, 440.0)
  wait(4s)
  expect tray(tab)[..2] == ["anvil lost", "microscope far basket"]
}

test "the page draws a spring in hollow dots, and outlines both baskets" {
  set_time_limit(120s)
  shot = Shot { crossing: :spring_term, index: 0, target: Vector(210.0, 530.0) }
  tab = line_up(shot)
  expect reading(tab, "#aim") == "Aim: near basket, then far basket"
  (lob, landed) = real_flight(shot)
  expect ink_at(tab, lob[96]) == Ink.green and is_outlined(tab, landed.rig.balloon(:near).rim)

  var trial = copy landed, spring = List<Vector>()
  while trial.pieces[0].place != :basket(:far) {
    if trial.pieces[0].place is :flying(flight) { spring.push(flight.position) }
    trial.step()
  }

  expect spring.size > 300 and is_outlined(tab, trial.rig.balloon(:far).rim)
  for tick in 96..spring.size by 8 {
    expect ink_at(tab, spring[tick]) is none
    expect ink_at(tab, spring[tick] + Vector(0.0, 4.5)) == Ink.green
  }
}

test "even the longest label stays on the sheet, wherever the arc is" {
  label = each(
    "he scoops it up, but loses the microscope",
    "near basket, then near basket, but loses the microscope",
  )
  middle = label_middle(label, Vector(each(-50.0, 120.0, 1160.0, 1330.0), each(-300.0, 500.0)))
  half = lettering.width(label, label_size) / 2.0
  expect half < middle.x < 1280.0 - half and 100.0 < middle.y < 700.0
}
