import test_tabs { BrowserTab, wait }
import ../player { open_game, rgb_at, throw }
import ../rules/crossings { Crossing }
import ../rules/equipment { Side }
import ../rules/solutions { Throw, replay, solution }

// Whether anything is written in blue between the top of the far balloon and the sheet's edge.
fn has_word_by_far_balloon(tab: BrowserTab) -> Bool {
  List
    .filled_by(40, step => 1160.0 + 2.0 * F64(step))
    .any(x => rgb_at(tab, Vector(x, 150.0)) == (35, 47, 85))
}

test "when two misses burst the far balloon, the pop is written beside it" with test_tabs {
  set_time_limit(120s)
  tab = open_game()
  tab.click("Start over")
  for _ in 0..2 {
    wait(1s)
    throw(tab, 700.0, 440.0)
  }

  wait(2500ms)
  expect not has_word_by_far_balloon(tab)
  wait(1s)
  expect has_word_by_far_balloon(tab)
}

test "whichever balloon bursts, the pop is beside it, on the sheet and below the spikes" {
  var sides = Set<Side>()
  for crossing in Crossing.all {
    // He makes the first few worked throws, and then drops everything else overboard.
    for seconds in 1..12 {
      tick = 180 * seconds
      misses = List.filled_by(5, index => Throw { tick, index, target: Vector(640.0, 700.0) })
      var trial = replay(crossing, solution(crossing).filter(worked => worked.tick < tick) + misses)
      side = trial.rig.burst else continue
      sides.add(side)

      pop = trial.take_events().filter(event => word(event.happening) == "POP!")[0]
      middle = Exclamation(pop, trial).middle
      half = lettering.width("POP!", 40.0) / 2.0
      expect 64.0 + half < middle.distance_to(trial.rig.balloon(side).envelope) < 140.0
      expect half + 10.0 < middle.x < 1270.0 - half

      // It's 40 high, and rises by 50 as it fades.
      expect middle.y - 90.0 > 74.0
    }
  }

  expect sides.size == 2
}
