import test_tabs
import ./player { open_game }

with test_tabs

test "the sound stays off once it's turned off" {
  tab = open_game()
  expect tab.attribute("Sound", "aria-pressed") == "true"
  tab.click("Sound")
  tab.reload()
  expect tab.attribute("Sound", "aria-pressed") == "false"
}

test "M turns the sound off, and then on again" {
  tab = open_game()
  for is_on in ["false", "true"] {
    tab.press("m")
    expect tab.attribute("Sound", "aria-pressed") == is_on
  }
}
