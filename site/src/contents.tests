import test_tabs { BrowserTab, TestColor, css, wait }
import ./player { color_at, open_game, throw, tray }

with test_tabs

test "turning to a crossing lays out its equipment and its obstacles" {
  tab = open_game()
  throw(tab, 800.0, 600.0)
  tab.click("5. Errata")
  wait(200ms)
  expect tray(tab) == ["anvil 60 kg", "microscope 30 kg", "kettle 20 kg", "flask 10 kg"]
  expect color_at(tab, "#paper", 410.0, 215.0) == TestColor { r: 35, g: 47, b: 85, a: 255 }
}

fn tabs(tab: BrowserTab) -> Text { tab.texts(css("nav .sr-only")).join(" ") }

test "browsing the other volume leaves the trial alone, and the tabs follow the open crossing" {
  tab = open_game()
  throw(tab, 1090.0, 430.0)
  tab.click("Volume II")
  expect tabs(tab) == "10 11 12 13 14 15" and tray(tab)[0] == "anvil in the air"
  tab.click("10. Diminishing Returns")
  tab.click("Volume I")
  expect tabs(tab) == "1 2 3 4 5 6 7 8 9" and tray(tab)[0] == "ice 60 kg"
  tab.reload()
  expect tab.attribute("10. Diminishing Returns", "aria-pressed") == "true"
}

test "the second volume can be reached with keys alone" {
  tab = open_game()
  tab.press("shift+tab")
  tab.press("enter")
  expect tab.is_focused("Volume I")
  while not tab.is_focused("11. Spring Term") { tab.press("shift+tab") }
  tab.press("enter")
  expect tray(tab) == ["jack-in-the-box 45 kg", "microscope 30 kg"]
  expect tab.is_focused(css("#scene"))
}
