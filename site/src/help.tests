import test_tabs { css, role, wait }
import ./player { open_game, open_small, reading, throw, throw_all_ahead, tray }

with test_tabs

test "the help explains the amber arc, the ice and the box, and opens at its top" {
  tab = open_game()
  tab.resize(1280, 720)
  tab.click("Help")
  wait(500ms)
  expect tab.bounding_box(css("dialog h2")).y > 0.0
  expect tab.has_text(role(:dialog), "Amber")
  expect tab.has_text(role(:dialog), "Ice loses 1 kg each half second")
  expect tab.has_text(role(:dialog), "Four seconds after the jack-in-the-box lands")
}

test "the help pauses the game, and drops a throw that was being wound up" {
  tab = open_game()
  throw(tab, 1090.0, 430.0)
  tab.key_down("space")
  tab.press("?")
  expect tab.has_text(role(:dialog), "1.20 m/s or less")
  wait(3s)
  tab.press("escape")
  tab.key_up("space")
  expect tray(tab) == ["anvil in the air", "microscope 30 kg", "globe 25 kg"]
  expect tab.is_focused(css("#scene"))
  wait(2s)
  expect tray(tab)[0] == "anvil far basket"
}

test "Help lists S, which does nothing while it's open" {
  set_time_limit(120s)
  tab = open_small(:first_principles)
  throw_all_ahead(tab)
  tab.resize(1280, 800)
  tab.click("Help")
  expect reading(tab, "dialog dl").contains("Skip ahead, once his arms are empty S")
  expect tab.attribute(css(".skip button"), "disabled") is not none
  tab.press("s")
  tab.press("escape")
  tab.resize(400, 700)
  wait(5600ms)
  expect tab.is_enabled("Skip")
  wait(200ms)
  expect tab.is_disabled("Skip")
}
