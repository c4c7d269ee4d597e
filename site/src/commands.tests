import test_tabs { css, role, wait }
import ./player { open_game, reading, throw, tray }

with test_tabs

test "C goes round the things that he still holds, and R starts over" {
  tab = open_game()
  tab.press("c")
  throw(tab, 800.0, 600.0)
  expect tray(tab)[1] == "microscope in the air"
  tab.press("c")
  expect reading(tab, ".tray [aria-pressed=true]") == "globe 25 kg"
  tab.press("c")
  expect reading(tab, ".tray [aria-pressed=true]") == "anvil 60 kg"
  tab.press("r")
  expect tray(tab)[1] == "microscope 30 kg"
}

test "the help pauses the game, and drops a throw that was being wound up" {
  tab = open_game()
  throw(tab, 1090.0, 430.0)
  tab.key_down("space")
  tab.press("?")
  expect tab.has_text(role(:dialog), "1.20 m/s or less")
  wait(3s)
  tab.press("escape")
  tab.key_up("space")
  expect tray(tab) == ["anvil in the air", "microscope 30 kg", "globe 25 kg"]
  expect tab.is_focused(css("#scene"))
  wait(2s)
  expect tray(tab)[0] == "anvil far basket"
}

test "a hidden tab pauses the game" {
  tab = open_game()
  throw(tab, 1090.0, 430.0)
  tab.hide()
  wait(1m)
  tab.show()
  wait(200ms)
  expect tray(tab)[0] == "anvil in the air"
}
