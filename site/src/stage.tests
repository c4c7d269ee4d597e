// These read the figures and signs that a player relies on from the canvas's own pixels.
import test_tabs { BrowserTab, wait }
import ./drawing/alphabet
import ./player { color_at, open_game, reading, rgb_at, throw, tray }
import ./rules/equipment { Side }
import ./rules/playing { example_at }
import ./rules/vector { Vector }

with test_tabs

test "the windsock points the way that the wind blows" {
  tab = open_game()
  tab.click("2. A Stiff Breeze")
  wait(200ms)
  expect color_at(tab, "#scene", 37.0, 633.0).a == 255
  expect color_at(tab, "#scene", 87.0, 633.0).a == 0
}

test "the arrow under him is green within the limit, and red beyond it" {
  set_time_limit(120s)
  tab = open_game()
  tab.click("Show me")
  for (seconds, is_over, color) in [(5, false, (31, 122, 77)), (10, true, (194, 54, 43))] {
    wait(5s)
    trial = example_at(:first_principles, F64(seconds))
    expect (trial.unicycle.centimeters_per_second() > 120) == is_over
    expect rgb_at(tab, trial.foot() + Vector(0.0, 36.0)) == color
  }
}

test "each basket's label is as wide as its own load is when written out" {
  set_time_limit(120s)
  tab = open_game()
  tab.click("Start over")
  wait(100ms)
  for (side, label) in [(Side.near, "116 kg"), (Side.far, "39 kg")] {
    middle = example_at(:first_principles, 0.1).rig.balloon(side).rim + Vector(-1.0, 29.0)
    across = List.filled_by(29, x => F64(x))
    last_ink = across.last_where(x => rgb_at(tab, middle + Vector(x, 0.0)).0 < 170) else 0.0
    expect (last_ink - alphabet.spell(label).width * 17.0 / 20.0 / 2.0).abs() < 2.0
  }
}

test "the geese on the rope count toward the loads" {
  tab = open_game()
  tab.click("8. Peer Review")

  // The far balloon bears a quarter of his 125 kg, and 0.56 and 0.7 of the two 15 kg geese.
  expect reading(tab, "#loads") == "Near balloon 105 kg, far balloon 50 kg"
  expect tray(tab)[3..] == ["goose on the rope", "goose on the rope"]
}

test "the spikes are drawn down to the height at which they burst a balloon" {
  tab = open_game()
  for x in [220.0, 1100.0] {
    expect color_at(tab, "#paper", x, 71.0).r < 120 and color_at(tab, "#paper", x, 77.0).r > 180
  }
}

test "the rope is drawn as he and the geese have dented it" {
  tab = open_game()
  tab.click("8. Peer Review")
  wait(200ms)
  trial = example_at(:peer_review, 0.2)
  for along in [0.1, 0.4, 0.5, 0.63, 0.8, 0.9] {
    point = trial.rope().point(along)
    expect color_at(tab, "#scene", point.x, point.y).a == 255
    expect color_at(tab, "#scene", point.x, point.y - 5.0).a < 255
  }
}

test "a thrown piece is drawn where it is" {
  tab = open_game()
  tab.click("Show me")
  wait(2200ms)
  :flying(flight) =
    example_at(:first_principles, 2.2).pieces[0].place else panic("the anvil has landed")
  expect color_at(tab, "#scene", flight.position.x, flight.position.y).a == 255
  wait(100ms)
  expect color_at(tab, "#scene", flight.position.x, flight.position.y).a == 0
}

// Whether a tip's yellow highlight is anywhere under either basket.
fn has_tip(tab: BrowserTab) -> Bool {
  heights = List.filled_by(50, step => 450.0 + 5.0 * F64(step))
  [200.0, 1080.0].any(x => heights.any(y => rgb_at(tab, Vector(x, y)) == (255, 229, 138)))
}

test "the worked example doesn't ask for a click" {
  tab = open_game()
  expect has_tip(tab)
  tab.click("Show me")
  wait(400ms)
  expect not has_tip(tab)
}

test "whenever a tip asks for a throw, a click makes one" {
  set_time_limit(5m)
  tab = open_game()
  tab.click(each("Start over", "Show me"))
  (throws, pause) = each((0, 300ms), (1, 6s), (3, 300ms))
  for _ in 0..throws { throw(tab, 1090.0, 430.0) }
  wait(pause)
  (is_asked, before) = (has_tip(tab), tray(tab))
  throw(tab, 800.0, 600.0)
  expect not is_asked or tray(tab) != before
}
