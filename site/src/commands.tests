import test_tabs { css, wait }
import ./player {
  make_throws, make_worked_throws, open_game, open_small, reading, result_after_ending, throw, tray,
}
import ./rules/solutions { at }

with test_tabs

test "C goes round the things that he still holds, and R starts over" {
  tab = open_game()
  tab.press("c")
  throw(tab, 800.0, 600.0)
  expect tray(tab)[1] == "microscope in the air"
  tab.press("c")
  expect reading(tab, ".tray [aria-pressed=true]") == "globe 25 kg"
  tab.press("c")
  expect reading(tab, ".tray [aria-pressed=true]") == "anvil 60 kg"
  tab.press("r")
  expect tray(tab)[1] == "microscope 30 kg"
}

test "S does nothing while he holds something, and skips to his arrival once he doesn't" {
  set_time_limit(120s)
  tab = open_small(:first_principles)
  make_throws(tab, [at(1.5, 0, 1075, 430), at(7.8, 1, 175, 460)])
  tab.focus("Help")
  before = tab.screen()
  tab.press("s")
  expect tab.is_disabled("Skip") and tab.screen() == before and tab.is_focused("Help")

  wait(1400ms)
  throw(tab, 175.0, 440.0)
  wait(300ms)
  expect tab.is_enabled("Skip") and tray(tab)[2] == "globe in the air"
  tab.press("s")
  expect tray(tab)[2] == "globe near basket"
  expect result_after_ending(tab) == "Trial 1: arrived at 0.84 m/s."
  expect reading(tab, ".grade") == "A+" and reading(tab, "nav small") == "A+"
}

test "Skip is offered while the box waits, and its spring still happens" {
  set_time_limit(120s)
  tab = open_small(:spring_term)
  make_worked_throws(tab, :spring_term)
  wait(2300ms)
  expect tray(tab)[0] == "jack-in-the-box far basket"
  tab.click("Skip")
  expect tray(tab)[0] == "jack-in-the-box near basket"
  expect result_after_ending(tab) == "Trial 1: arrived at 0.34 m/s."
  expect reading(tab, ".grade") == "A+"
}

test "Skip is offered while the ice melts, and the notebook gets just what watching gives it" {
  set_time_limit(5m)
  notebooks = [true, false].map(is_skipped => {
    tab = open_small(:diminishing_returns)
    make_throws(tab, [at(1.5, 0, 1085, 420), at(7.5, 1, 195, 480), at(8.5, 2, 195, 480)])
    wait(1500ms)
    if is_skipped { tab.click("Skip") } else { wait(22_600ms) }
    expect tray(tab)[0] == "ice melted"
    expect result_after_ending(tab) == "Trial 1: binding confirmed sharp."
    notebook = tab.stored(:local, "notebook") else panic("nothing was saved")
    tab.store(:local, "notebook", none)
    tab.close()
    notebook
  })

  expect notebooks[0] == notebooks[1]
}

test "Skip waits out his dithering on the twelfth crossing" {
  set_time_limit(5m)
  (late, note, grade) =
    each((0, "Trial 1: hill remained uphill.", ""), (1, "Trial 1: arrived at 0.69 m/s.", "A+"))
  tab = open_small(:reverse_engineering)
  start = 12.0 + F64(late)
  make_throws(tab, [at(1.5, 0, 190, 530), at(start, 1, 175, 480), at(start + 1.0, 2, 175, 480)])
  wait(1s * (2 - late))
  tab.click("Skip")
  expect result_after_ending(tab) == note and reading(tab, ".grade") == grade
}

test "a worked example can't be skipped" {
  set_time_limit(120s)
  tab = open_small(:spring_term)
  tab.click("Show me")
  wait(5s)
  tab.press("s")
  expect tab.is_disabled("Skip") and tray(tab)[0] == "jack-in-the-box far basket"
  wait(15_400ms)
  expect result_after_ending(tab) == "Example: arrived at 0.34 m/s."
}
