// These read the ice and the box from the canvas's own pixels, while a worked example plays.
import test_tabs { BrowserTab, css, wait }
import ../player { open_game, reading, rgb_at, turn_to }
import ../rules/crossings { Crossing }
import ../rules/equipment { Side }
import ../rules/playing { example_at }

with test_tabs

fn show(crossing: Crossing) -> BrowserTab {
  tab = open_game()
  turn_to(tab, crossing)
  tab.click("Show me")
  tab
}

fn rim_at(crossing: Crossing, seconds: Int, side: Side) -> Vector {
  example_at(crossing, F64(seconds)).rig.balloon(side).rim
}

// The colors along a line, one for each unit of `way`.
fn scan(tab: BrowserTab, from: Vector, way: Vector, count: Size) -> List<(Int, Int, Int)> {
  List.filled_by(count, step => rgb_at(tab, from + way * F64(step)))
}

// Whether there's a drop of water anywhere in its fall from `source`.
fn is_dripping(tab: BrowserTab, source: Vector) -> Bool {
  [-9.0, 2.0, 11.0].any(
    x => scan(tab, source + Vector(x, 4.0), Vector(0.0, 3.0), 14).has((59, 159, 209))
  )
}

test "ice in a basket shrinks and drips, and stops dripping once he has arrived" {
  set_time_limit(5m)
  tab = show(:diminishing_returns)

  // With two pixels to a unit, the ice's outlines don't blur into what's counted.
  tab.resize(1366, 900, pixel_ratio: 2.0)
  var widths = List<Int>()
  for (pause, seconds) in [(4s, 4), (11s, 15)] {
    wait(pause)
    rim = rim_at(:diminishing_returns, seconds, :far)
    widths.push(
      scan(tab, rim + Vector(-50.0, -8.0), Vector(1.0, 0.0), 45)
        .count(color => color.2 > 225 and color.0 < 200)
    )
    expect is_dripping(tab, rim + Vector(-28.0, 54.0))
  }

  expect widths[0] - 6 > widths[1] > 8
  wait(4s)
  expect not is_dripping(tab, rim_at(:diminishing_returns, 19, :far) + Vector(-28.0, 54.0))
}

test "ice in his arms drips only once something has been thrown" {
  set_time_limit(120s)
  tab = open_game()
  turn_to(tab, :diminishing_returns)
  wait(1s)
  under_ice = example_at(:diminishing_returns, 1.0).foot() + Vector(29.0, -62.0)
  expect not is_dripping(tab, under_ice)
  tab.click("microscope 30 kg")
  player.throw(tab, 1100.0, 430.0)
  wait(100ms)
  expect is_dripping(tab, under_ice)
}

test "ice in the air tumbles by what it weighs at each moment" {
  set_time_limit(5m)
  tab = show(:thin_ice)
  wait(18s)
  tab.resize(1366, 900, pixel_ratio: 2.0)
  wait(1s)
  ice = example_at(:thin_ice, 19.0).pieces[0]
  :flying(flight) = ice.place else panic("the ice isn't in the air")

  // It was thrown at 18.3 s, and has flown for 35 ticks at 27 kg, 90 at 26 kg and one at 25 kg.
  turn = 35.0 / 47.0 + 90.0 / 46.0 + 1.0 / 45.0
  dark_side = flight.position + Vector(turn.cos(), turn.sin()) * (15.5 * size(ice))
  expect rgb_at(tab, dark_side) == (143, 208, 232)
}

test "a waiting box counts down from four, and has no countdown once it has sprung" {
  set_time_limit(5m)
  tab = show(:reverse_engineering)
  wait(2s)
  expect tab.count(css("#countdown")) == 0
  for seconds in 3..=6 {
    wait(1s)
    expect reading(tab, "#countdown") == "The box springs in {7 - seconds} s"
    dial = rim_at(:reverse_engineering, seconds, :near) + Vector(-40.0, -36.0)
    colors = scan(tab, dial, Vector(1.0, 0.0), 24)
    expect colors.has((255, 255, 255)) and colors.any(color => color.0 > 190 and color.1 < 90)
  }

  wait(4s)
  expect player.tray(tab)[0] == "jack-in-the-box far basket" and tab.count(css("#countdown")) == 0
}
