import test_tabs { wait }
import ./player { open_game, throw, tray }

with test_tabs

test "time passes at a third of its pace while he winds up" {
  tab = open_game()
  throw(tab, 1090.0, 430.0)
  tab.pointer_down()
  wait(3500ms)
  expect tray(tab)[0] == "anvil in the air"
  wait(1300ms)
  expect tray(tab)[0] == "anvil far basket"
}

test "a hidden tab pauses the game" {
  tab = open_game()
  throw(tab, 1090.0, 430.0)
  tab.hide()
  wait(1m)
  tab.show()
  wait(200ms)
  expect tray(tab)[0] == "anvil in the air"
}
