import test_tabs { BrowserTab, wait }
import ../player { color_at, open_game, throw }

// Whether anything is written in blue between the top of the far balloon and the sheet's edge.
fn has_word_by_far_balloon(tab: BrowserTab) -> Bool {
  List.filled_by(40, step => 1160.0 + 2.0 * F64(step)).any(x => {
    color = color_at(tab, "#scene", x, 150.0)
    (color.r, color.g, color.b) == (35, 47, 85)
  })
}

test "when two misses burst the far balloon, the pop is written beside it" with test_tabs {
  set_time_limit(120s)
  tab = open_game()
  tab.click("Start over")
  for _ in 0..2 {
    wait(1s)
    throw(tab, 700.0, 440.0)
  }

  wait(2500ms)
  expect not has_word_by_far_balloon(tab)
  wait(1s)
  expect has_word_by_far_balloon(tab)
}
