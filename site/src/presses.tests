import test_tabs { BrowserTab, becomes_true, css, wait }
import ./player {
  Means, cross_gently, knock_him_off, open_game, open_small, point_in, press_with, reading, throw,
  tray, turn_to, make_gentle_throws, open_touch_screen, untouched,
}

with test_tabs

// Works a button, and then presses again in the same way. `held` is for the second press.
fn press_twice(
  tab: BrowserTab,
  button: Str,
  means: Means,
  gap: Duration = 150ms,
  held: Duration = 0s,
  across: F64 = 0.5,
) {
  point = point_in(tab, button, across: across)
  if means is :space | :enter { tab.focus(button) }
  press_with(tab, means, point)
  wait(gap)
  press_with(tab, means, point, held: held)
}

test "pressing Try again twice throws nothing, however long the second press is held" {
  set_time_limit(5m)
  (means, held) = (each(Means.mouse, Means.space), each(0s, 2s))
  tab = open_game()
  knock_him_off(tab)
  press_twice(tab, "Try again", means, held: held)
  wait(4s)
  expect tray(tab) == untouched
  tab.click("Start over")
  expect reading(tab, "#notes li") == "Trial 1: anvil returned."
}

test "a press that comes over half a second after Try again throws" {
  set_time_limit(5m)
  (means, gap) = (each(Means.mouse, Means.space), each(520ms, 700ms))
  tab = open_game()
  knock_him_off(tab)
  press_twice(tab, "Try again", means, gap: gap)
  expect tray(tab)[0] == "anvil in the air"
}

test "a press somewhere else, or with another key, throws straight after Try again" {
  set_time_limit(5m)
  (first, next) = each(
    (Means.mouse, Means.mouse),
    (Means.mouse, Means.space),
    (Means.enter, Means.space),
    (Means.space, Means.mouse),
  )
  tab = open_game()
  knock_him_off(tab)
  press_with(tab, first, point_in(tab, "Try again"))
  wait(150ms)
  press_with(tab, next, point_in(tab, css("#scene"), across: 1075.0 / 1280.0, down: 430.0 / 720.0))
  expect tray(tab)[0] == "anvil in the air"
}

test "on a phone, a double tap on Next crossing or on Help's button throws nothing" {
  set_time_limit(5m)
  tab = open_touch_screen(844, 390)
  cross_gently(tab)
  supplied: List<Text> = ["anvil 60 kg", "globe 25 kg", "thesis 20 kg", "flask 10 kg"]
  press_twice(tab, "Next crossing", :finger)
  wait(4s)
  expect tray(tab) == supplied and reading(tab, "#notes li") == ""
  tab.tap("Help")
  wait(1s)
  press_twice(tab, "Back to the experiment", :finger)
  expect tab.count(css("dialog")) == 0 and tray(tab) == supplied
}

test "a double tap throws nothing, even if the finger only came near the button" {
  tab = open_game()
  tab.resize(844, 390)
  knock_him_off(tab)
  press_twice(tab, "Try again", :finger, across: 1.04)
  expect tab.count(css(".verdict")) == 0 and tray(tab) == untouched
}

test "a double click on Help's button doesn't choose the tag behind it" {
  tab = open_game()
  tab.click("Help")
  wait(1s)
  expect tab.bounding_box("Back to the experiment")
    .overlaps(tab.bounding_box(css(".tray button:nth-child(3)")))
  press_twice(tab, "Back to the experiment", :mouse, across: 0.1)
  expect tab.count(css("dialog")) == 0
  expect reading(tab, ".tray [aria-pressed=true]") == "anvil 60 kg"
}

test "a button that's still in its place takes both presses" {
  means = each(Means.all)
  tab = open_game()
  press_twice(tab, "Volume II", means)
  expect tab.is_visible("1. First Principles")
  if means is :space | :enter { return }
  press_twice(tab, "Sound", means)
  expect tab.attribute("Sound", "aria-pressed") == "true"
}

test "straight after a button, the same key works one that's reached with Tab, but never throws" {
  tab = open_game()
  tab.press_in("Volume II", "space")
  tab.press("tab")
  tab.press("space")
  expect tab.is_focused(css("#scene")) and tray(tab) == untouched
  for key in ["tab", "tab", "space"] { tab.press(key) }
  expect reading(tab, ".tray [aria-pressed=true]") == "microscope 30 kg"
}

test "Space chooses a tag, and then throws that piece at once" {
  tab = open_game()
  press_twice(tab, "globe 25 kg", :space)
  expect tray(tab) == ["anvil 60 kg", "microscope 30 kg", "globe in the air"]
}

// At 2.0 s, the magnet is on its way to the rope. He'll scoop it up at 14.8 s.
fn hang_the_magnet() -> BrowserTab {
  tab = open_small(:one_magnet)
  wait(1500ms)
  throw(tab, 835.0, 479.0)
  wait(500ms)
  tab
}

test "pressing Skip twice with Space leaves him holding what he has picked up" {
  set_time_limit(120s)
  tab = hang_the_magnet()
  press_twice(tab, "Skip", :space)
  expect tray(tab) == ["magnet 55 kg"]
  wait(1s)
  tab.press("space")
  expect tray(tab) == ["magnet in the air"]
}

test "after a skip that's made with S, Space throws at once" {
  set_time_limit(120s)
  tab = hang_the_magnet()
  tab.focus("Skip")
  tab.press("s")
  tab.press("space")
  expect tray(tab) == ["magnet in the air"]
}

// Between them, these have every button but the tags, and leave him something to throw.
type Situation = riding | example | failed | arrived | helped | helped_over_result | skippable

fn bring_about(tab: BrowserTab, situation: Situation) {
  if tab.count(css("dialog")) == 1 { tab.press("escape") }
  if tab.is_visible("Volume I") { tab.click("Volume I") }
  wait(600ms)
  turn_to(tab, if situation is :skippable { :one_magnet } else { :first_principles })
  match situation {
    :riding | :helped => {}
    :example => tab.press("e")
    :failed | :helped_over_result => {
      knock_him_off(tab)
      expect becomes_true(5s, () => not tab.has_text(css(".tray"), "in the air"))
    }
    :arrived => {
      make_gentle_throws(tab)
      tab.press("s")
      wait(1s)
    }
    :skippable => {
      wait(1500ms)
      throw(tab, 835.0, 479.0)
    }
  }

  if situation is :helped | :helped_over_result { tab.press("?") }
  wait(600ms)
}

const buttons: List<(Situation, Text)> = [
  (:riding, "Start over"),
  (:riding, "Show me"),
  (:riding, "Sound"),
  (:riding, "Help"),
  (:riding, "5. Errata"),
  (:riding, "Volume II"),
  (:example, "My turn"),
  (:failed, "Try again"),
  (:arrived, "Next crossing"),
  (:helped, "Back to the experiment"),
  (:helped_over_result, "Back to the experiment"),
  (:skippable, "Skip"),
]

// All that a press could change, apart from the two buttons that switch back and forth.
fn state_of_play(tab: BrowserTab) -> (List<Text>, List<Text>, Text?) {
  shown = css(".tray [aria-pressed=true], .briefing b, .caption, .verdict h2, dialog h2")
  (tray(tab), tab.texts(shown), tab.stored(:local, "notebook"))
}

test "any button pressed twice, by any means, leaves play as one press does" {
  set_time_limit(10m)
  (width, height, means) = each(
    (1280, 800, Means.mouse),
    (844, 390, Means.finger),
    (390, 800, Means.finger),
    (400, 700, Means.space),
    (400, 700, Means.enter),
  )
  tab = open_game()
  tab.resize(width, height)
  for (situation, button) in buttons {
    bring_about(tab, situation)

    // The second press is at the other end of the button, and is held past the half second.
    (first, second) =
      (point_in(tab, button, across: 0.8, down: 0.8), point_in(tab, button, across: 0.2, down: 0.2))
    if means is :space | :enter { tab.focus(button) }
    press_with(tab, means, first)
    once = state_of_play(tab)
    wait(450ms)
    press_with(tab, means, second, held: 600ms)
    expect (button, state_of_play(tab)) == (button, once)
  }
}
