import test_tabs { TestColor }
import ./player { color_at, open_game }

with test_tabs

test "the page opens on a sheet of graph paper" {
  tab = open_game()
  expect color_at(tab, "#paper", 10.0, 310.0) == TestColor { r: 251, g: 247, b: 234, a: 255 }
}

test "the near balloon starts lower than the far one" {
  tab = open_game()

  // The near one bears 77.5 kg more, which puts the envelopes 58 units either side of 308.
  expect color_at(tab, "#scene", 201.0, 366.0) == TestColor { r: 236, g: 122, b: 98, a: 255 }
  expect color_at(tab, "#scene", 201.0, 290.0).a == 0
  expect color_at(tab, "#scene", 1096.0, 210.0) == TestColor { r: 83, g: 174, b: 187, a: 255 }
}

test "the sound stays off once it's turned off" {
  tab = open_game()
  expect tab.attribute("Sound", "aria-pressed") == "true"
  tab.click("Sound")
  tab.reload()
  expect tab.attribute("Sound", "aria-pressed") == "false"
}

test "random clicks and keys never make the page panic" {
  set_time_limit(5m)
  tab = open_game()
  tab.set_frame_rate(2)
  tab.run_random_steps(60)
}
