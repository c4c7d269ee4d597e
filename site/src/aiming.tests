import test_tabs { css, wait }
import ./player { aim, open_game, pixels_per_unit, reading, throw, tray, untouched }

with test_tabs

test "a click on the far basket lands the anvil in it, and the loads follow" {
  tab = open_game()
  expect tray(tab) == untouched
  expect reading(tab, "#loads") == "Near balloon 116 kg, far balloon 39 kg"
  throw(tab, 1090.0, 430.0)
  expect tray(tab)[0] == "anvil in the air"
  expect reading(tab, "#loads") == "Near balloon 71 kg, far balloon 24 kg"
  wait(1600ms)
  expect tray(tab)[0] == "anvil far basket"
  expect reading(tab, "#loads") == "Near balloon 71 kg, far balloon 84 kg"
  expect reading(tab, ".tray [aria-pressed=true]") == "microscope 30 kg"
}

test "the tray chooses what's thrown, and the arc says where it will go" {
  tab = open_game()
  tab.click("globe 25 kg")
  aim(tab, 800.0, 600.0)
  expect reading(tab, "#aim") == "Aim: a miss"
  aim(tab, 465.0, 300.0)
  expect reading(tab, "#aim") == "Aim: mind his head!"
  aim(tab, 210.0, 535.0)
  expect reading(tab, "#aim") == "Aim: near basket"
  throw(tab, 210.0, 535.0)
  wait(2s)
  expect tray(tab) == ["anvil 60 kg", "microscope 30 kg", "globe near basket"]
}

test "in a headwind, the arc warns that a flask will fall short, and it does" {
  tab = open_game()
  tab.click("2. A Stiff Breeze")
  expect reading(tab, "#wind") == "Headwind 3.0 m/s"
  tab.click("flask 10 kg")
  aim(tab, 1080.0, 430.0)
  expect reading(tab, "#aim") == "Aim: a miss"
  throw(tab, 1080.0, 430.0)
  wait(2500ms)
  expect tray(tab)[3] == "flask lost"
}

test "a kettle that's aimed at the rope hangs there" {
  tab = open_game()
  tab.click("5. Errata")
  tab.click("kettle 20 kg")
  aim(tab, 640.0, 500.0)
  expect reading(tab, "#aim") == "Aim: hooks the rope"
  throw(tab, 640.0, 500.0)
  wait(1500ms)
  expect tray(tab)[2] == "kettle on the rope"
}

test "a throw is called off by Escape, by letting go off the sheet, or by leaving it" {
  tab = open_game()
  aim(tab, 1090.0, 430.0)
  tab.pointer_down()
  tab.press("escape")
  tab.pointer_up()

  tab.pointer_down()
  aim(tab, 600.0, -15.0)
  tab.pointer_up()

  aim(tab, 1090.0, 430.0)
  tab.right_click(css("#scene"))

  tab.key_down("space")
  expect tab.count(css(".aiming")) == 1
  tab.press("tab")
  tab.focus(css("#scene"))
  tab.key_up("space")
  expect tray(tab) == untouched and tab.count(css(".aiming")) == 0
}

test "a second finger neither steals the aim nor throws, and an interrupted touch throws nothing" {
  tab = open_game()
  (scene, scale) = (css("#scene"), pixels_per_unit(tab))
  tab.finger_down(scene, 500.0, 300.0)
  tab.cancel_touch()
  tab.finger_down(scene, 1090.0 * scale, 430.0 * scale)
  tab.finger_down(scene, 500.0, 300.0, finger: 2)
  tab.finger_up(finger: 2)
  expect tray(tab) == untouched and tab.count(css(".aiming")) == 1
  tab.finger_up()
  wait(2s)
  expect tray(tab) == ["anvil far basket", "microscope 30 kg", "globe 25 kg"]
}

test "the arrows aim, and a held Space throws just once" {
  tab = open_game()
  tab.press("left")
  expect reading(tab, "#aim") == "Aim: far basket"
  tab.key_down("space")
  tab.key_repeat("space")
  tab.key_up("space")
  expect tray(tab) == ["anvil in the air", "microscope 30 kg", "globe 25 kg"]
  tab.key_down("left")
  wait(700ms)
  tab.key_up("left")
  expect reading(tab, "#aim") == "Aim: a miss"
}

test "with Ctrl held, an arrow doesn't aim and Space doesn't throw" {
  tab = open_game()
  for key in ["ctrl+left", "ctrl+space"] {
    tab.press(key)
    expect reading(tab, "#aim") == "" and tray(tab) == untouched
  }
}

test "clicking with nothing left to throw does no harm" {
  tab = open_game()
  for _ in 0..5 { throw(tab, 800.0, 600.0) }
  expect tray(tab) == ["anvil in the air", "microscope in the air", "globe in the air"]
  tab.click("Start over")
  expect tray(tab) == untouched
}
