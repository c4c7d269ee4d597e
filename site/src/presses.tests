import test_tabs { BrowserTab, becomes_true, css, wait }
import ./player {
  Means, cross_gently, knock_him_off, make_gentle_throws, open_game, open_small, open_touch_screen,
  point_in, press_with, reading, result_after_ending, throw, throw_all_ahead, tray, turn_to,
  untouched,
}

with test_tabs

// Works a button, and then presses again in the same way. `held` is for the second press.
fn press_twice(
  tab: BrowserTab,
  button: Str,
  means: Means,
  gap: Duration = 150ms,
  held: Duration = 0s,
  across: F64 = 0.5,
) {
  point = point_in(tab, button, across: across)
  if means is :space | :enter { tab.focus(button) }
  press_with(tab, means, point)
  wait(gap)
  press_with(tab, means, point, held: held)
}

test "pressing Try again twice throws nothing, however long the second press is held" {
  set_time_limit(5m)
  (means, held) = (each(Means.mouse, Means.space), each(0s, 2s))
  tab = open_game()
  knock_him_off(tab)
  press_twice(tab, "Try again", means, held: held)
  wait(4s)
  expect tray(tab) == untouched
  tab.click("Start over")
  expect reading(tab, "#notes li") == "Trial 1: anvil returned."
}

test "a press that comes over half a second after Try again throws" {
  set_time_limit(5m)
  (means, gap) = (each(Means.mouse, Means.space), each(520ms, 700ms))
  tab = open_game()
  knock_him_off(tab)
  press_twice(tab, "Try again", means, gap: gap)
  expect tray(tab)[0] == "anvil in the air"
}

test "a press somewhere else, or with another key, throws straight after Try again" {
  set_time_limit(5m)
  (first, next) = each(
    (Means.mouse, Means.mouse),
    (Means.mouse, Means.space),
    (Means.enter, Means.space),
    (Means.space, Means.mouse),
  )
  tab = open_game()
  knock_him_off(tab)
  press_with(tab, first, point_in(tab, "Try again"))
  wait(150ms)
  press_with(tab, next, point_in(tab, css("#scene"), across: 1075.0 / 1280.0, down: 430.0 / 720.0))
  expect tray(tab)[0] == "anvil in the air"
}

test "on a phone, a double tap on Next crossing or on Help's button throws nothing" {
  set_time_limit(5m)
  tab = open_touch_screen(844, 390)
  cross_gently(tab)
  supplied: List<Text> = ["anvil 60 kg", "globe 25 kg", "thesis 20 kg", "flask 10 kg"]
  press_twice(tab, "Next crossing", :finger)
  wait(4s)
  expect tray(tab) == supplied and reading(tab, "#notes li") == ""
  tab.tap("Help")
  wait(1s)
  press_twice(tab, "Back to the experiment", :finger)
  expect tab.count(css("dialog")) == 0 and tray(tab) == supplied
}

test "a double tap throws nothing, even if the finger only came near the button" {
  tab = open_game()
  tab.resize(844, 390)
  knock_him_off(tab)
  press_twice(tab, "Try again", :finger, across: 1.04)
  expect tab.count(css(".verdict")) == 0 and tray(tab) == untouched
}

test "a double click on Help's button doesn't choose the tag behind it" {
  tab = open_game()
  tab.click("Help")
  wait(1s)
  expect tab.bounding_box("Back to the experiment")
    .overlaps(tab.bounding_box(css(".tray button:nth-child(3)")))
  press_twice(tab, "Back to the experiment", :mouse, across: 0.1)
  expect tab.count(css("dialog")) == 0
  expect reading(tab, ".tray [aria-pressed=true]") == "anvil 60 kg"
}

test "Help's backdrop isn't a button, so a double click there closes Help and then throws" {
  tab = open_game()
  point = point_in(tab, css("#scene"), across: 1075.0 / 1280.0, down: 430.0 / 720.0)
  tab.click("Help")
  wait(1s)
  press_with(tab, :mouse, point)
  expect tab.count(css("dialog")) == 0 and tray(tab) == untouched
  wait(150ms)
  press_with(tab, :mouse, point)
  expect tray(tab)[0] == "anvil in the air"
}

test "a button that's still in its place takes both presses" {
  means = each(Means.all)
  tab = open_game()
  press_twice(tab, "Volume II", means)
  expect tab.is_visible("1. First Principles")
  if means is :space | :enter { return }
  press_twice(tab, "Sound", means)
  expect tab.attribute("Sound", "aria-pressed") == "true"
}

test "straight after a button, the same key works one that's reached with Tab, but never throws" {
  tab = open_game()
  tab.press_in("Volume II", "space")
  tab.press("tab")
  tab.press("space")
  expect tab.is_focused(css("#scene")) and tray(tab) == untouched
  for key in ["tab", "tab", "space"] { tab.press(key) }
  expect reading(tab, ".tray [aria-pressed=true]") == "microscope 30 kg"
}

test "Space chooses a tag, and then throws that piece at once" {
  tab = open_game()
  press_twice(tab, "globe 25 kg", :space)
  expect tray(tab) == ["anvil 60 kg", "microscope 30 kg", "globe in the air"]
}

test "a second press of Skip, or of S, does nothing, and the next trial runs at the usual pace" {
  set_time_limit(5m)
  tab = open_small(:first_principles)
  throw_all_ahead(tab)
  match each(none, Means.mouse, Means.finger, Means.enter, Means.space) {
    some(means) => press_twice(tab, "Skip", means, gap: 0s)
    none => for _ in 0..2 { tab.press("s") }
  }

  expect result_after_ending(tab) == "Trial 1: 3.24 m/s. Invent brakes."
  tab.press("s")
  wait(3s)
  expect tab.is_disabled("Skip") and tab.is_focused("Try again")
  tab.click("Try again")
  expect tab.is_disabled("Skip")
  throw_all_ahead(tab)
  wait(5500ms)
  expect tab.is_enabled("Skip")
  expect reading(tab, "#notes li") == "Trial 1: 3.24 m/s. Invent brakes."
}

// At 2.0 s, the magnet is on its way to the rope. He'll scoop it up at 14.8 s.
fn hang_the_magnet() -> BrowserTab {
  tab = open_small(:one_magnet)
  wait(1500ms)
  throw(tab, 835.0, 479.0)
  wait(500ms)
  tab
}

test "pressing Skip twice with Space leaves him holding what he has picked up" {
  set_time_limit(120s)
  tab = hang_the_magnet()
  press_twice(tab, "Skip", :space)
  expect tray(tab) == ["magnet 55 kg"]
  wait(1s)
  tab.press("space")
  expect tray(tab) == ["magnet in the air"]
}

test "a skip that ends in a pickup leaves him ready to throw with the keys, even after a double click" {
  set_time_limit(120s)
  tab = open_small(:one_magnet)
  wait(1500ms)
  throw(tab, 835.0, 479.0)
  tab.double_click(css(".skip"))
  expect reading(tab, ".tray [aria-pressed=true]") == "magnet 55 kg" and tab.is_disabled("Skip")
  expect tab.is_focused(css("#scene")) and reading(tab, "#notes li") == ""
  tab.press("space")
  expect tray(tab) == ["magnet in the air"] and tab.is_enabled("Skip")
}

test "after a skip that's made with S, Space throws at once" {
  set_time_limit(120s)
  tab = hang_the_magnet()
  tab.focus("Skip")
  tab.press("s")
  tab.press("space")
  expect tray(tab) == ["magnet in the air"]
}

// Between them, these have every button but the tags, and leave him something to throw.
type Situation = riding | example | failed | arrived | helped | helped_over_result | skippable

fn bring_about(tab: BrowserTab, situation: Situation) {
  if tab.count(css("dialog")) == 1 { tab.press("escape") }
  if tab.is_visible("Volume I") { tab.click("Volume I") }
  wait(600ms)
  turn_to(tab, if situation is :skippable { :one_magnet } else { :first_principles })
  match situation {
    :riding | :helped => {}
    :example => tab.press("e")
    :failed | :helped_over_result => {
      knock_him_off(tab)
      expect becomes_true(5s, () => not tab.has_text(css(".tray"), "in the air"))
    }
    :arrived => {
      make_gentle_throws(tab)
      tab.press("s")
      wait(1s)
    }
    :skippable => {
      wait(1500ms)
      throw(tab, 835.0, 479.0)
    }
  }

  if situation is :helped | :helped_over_result { tab.press("?") }
  wait(600ms)
}

const buttons: List<(Situation, Text)> = [
  (:riding, "Start over"),
  (:riding, "Show me"),
  (:riding, "Sound"),
  (:riding, "Help"),
  (:riding, "5. Errata"),
  (:riding, "Volume II"),
  (:example, "My turn"),
  (:failed, "Try again"),
  (:arrived, "Next crossing"),
  (:helped, "Back to the experiment"),
  (:helped_over_result, "Back to the experiment"),
  (:skippable, "Skip"),
]

// All that a press could change, apart from the two buttons that switch back and forth.
fn state_of_play(tab: BrowserTab) -> (List<Text>, List<Text>, Text?) {
  shown = css(".tray [aria-pressed=true], .briefing b, .caption, .verdict h2, dialog h2")
  (tray(tab), tab.texts(shown), tab.stored(:local, "notebook"))
}

test "any button pressed twice, by any means, leaves play as one press does" {
  set_time_limit(10m)
  (width, height, means) = each(
    (1280, 800, Means.mouse),
    (844, 390, Means.finger),
    (390, 800, Means.finger),
    (400, 700, Means.space),
    (400, 700, Means.enter),
  )
  tab = open_game()
  tab.resize(width, height)
  for (situation, button) in buttons {
    bring_about(tab, situation)

    // The second press is at the other end of the button, and is held past the half second.
    (first, second) =
      (point_in(tab, button, across: 0.8, down: 0.8), point_in(tab, button, across: 0.2, down: 0.2))
    if means is :space | :enter { tab.focus(button) }
    press_with(tab, means, first)
    once = state_of_play(tab)
    wait(450ms)
    press_with(tab, means, second, held: 600ms)
    expect (button, state_of_play(tab)) == (button, once)
  }
}

test "a Space that's still held from aiming doesn't dismiss the result" {
  tab = open_game()
  throw(tab, 465.0, 300.0)
  tab.key_down("space")
  wait(7s)
  tab.key_repeat("space")
  tab.key_up("space")
  expect reading(tab, ".verdict h2") == "Trial 1: anvil returned."
}

type Attempt = failure | arrival | example

test "every result waits for a new press, whichever key was being held as it appeared" {
  set_time_limit(5m)
  (attempt, key) = (each(Attempt.all), each("space", "enter"))
  tab = open_small(:first_principles)
  match attempt {
    :failure => throw(tab, 465.0, 300.0)
    :arrival => make_gentle_throws(tab)
    :example => {
      tab.click("Show me")
      wait(10s)
    }
  }

  expect tab.count(css(".verdict")) == 0
  tab.key_down(key)
  expect becomes_true(20s, () => tab.count(css(".verdict")) == 1)
  tab.key_repeat(key)
  tab.key_up(key)
  expect tab.count(css(".verdict")) == 1
  tab.press(key)
  expect tab.count(css(".verdict")) == 0
}

test "a press on the dimmed Skip leaves the result its keys" {
  tab = open_game()
  knock_him_off(tab)
  press_with(tab, each(Means.mouse, Means.finger), point_in(tab, "Skip"))
  expect tab.is_disabled("Skip") and tab.is_focused("Try again")
}

test "a tap on the edge of the dimmed Skip doesn't work the button beside it" {
  tab = open_game()
  press_with(tab, :finger, point_in(tab, "Skip", across: 0.03))
  expect tab.count(css("dialog")) == 0
  press_with(tab, :finger, point_in(tab, "Help", across: 0.97))
  expect tab.count(css("dialog")) == 1
}

// Holds the left arrow, and then presses Space. Returns whether that showed an arc, and threw.
fn try_keys(tab: BrowserTab) -> (Bool, Bool) {
  before = tray(tab).count(tag => tag.ends_with("kg"))
  tab.key_down("left")
  has_arc = tab.count(css(".aiming")) == 1 and reading(tab, "#aim") != ""
  tab.key_up("left")
  tab.press("space")
  (has_arc, tray(tab).count(tag => tag.ends_with("kg")) == before - 1)
}

type Stray = dimmed_tag | title | desk | both_volumes

test "the keys aim and throw after a click on a dimmed tag, the title, the desk or a volume" {
  set_time_limit(5m)
  tab = open_game()
  turn_to(tab, :peer_review)
  match each(Stray.all) {
    :dimmed_tag => press_with(tab, :mouse, point_in(tab, css(".tray button:nth-child(4)")))
    :title => tab.click(css("h1"))
    :desk => press_with(tab, :mouse, Vector(20.0, 400.0))
    :both_volumes => {
      tab.click("Volume II")
      tab.click("Volume I")
    }
  }

  expect try_keys(tab) == (true, true)
  expect tray(tab)[0] == "safe in the air" and tab.is_visible("1. First Principles")
}

test "the volume's button takes Space when it's reached with Tab, and nothing is thrown" {
  tab = open_game()
  tab.press("shift+tab")
  tab.press("space")
  expect tab.is_visible("10. Diminishing Returns") and tray(tab) == untouched
}

test "a click on a tag or the title calls off a throw that Space is winding up" {
  tab = open_game()
  tab.key_down("space")
  tab.click(each("globe 25 kg", css("h1")))
  tab.key_up("space")
  expect tray(tab) == untouched
}

type Touch = click | tap | right_click | slide_off

test "the keys aim and throw after any part of the page is pressed, wherever the focus was" {
  set_time_limit(10m)
  (width, height, touch) = each(
    (844, 390, Touch.click),
    (390, 800, Touch.tap),
    (390, 800, Touch.right_click),
    (390, 800, Touch.slide_off),
  )
  tab = open_game()
  tab.resize(width, height)
  turn_to(tab, :peer_review)
  desk = Vector(2.0, 2.0)
  parts = tab.bounding_boxes(css("main, main > *, h1, nav, .tray, .tools, button"))
  for point in [desk]
      + parts.map(box => Vector(box.x + box.width / 2.0, box.y + box.height / 2.0)) {
    tab.focus("Sound")
    wait(600ms)
    match touch {
      :click => press_with(tab, :mouse, point)
      :tap => press_with(tab, :finger, point)
      :right_click => {
        tab.point_at(css("html"), point.x, point.y)
        tab.right_click(css("html"))
      }
      :slide_off => {
        tab.point_at(css("html"), point.x, point.y)
        tab.pointer_down()
        tab.point_at(css("html"), desk.x, desk.y)
        tab.pointer_up()
      }
    }

    wait(600ms)
    if tab.count(css("dialog")) == 1 {
      press_with(tab, if touch is :tap { :finger } else { :mouse }, desk)
    }

    // A worked example takes no throws.
    expect (point, tab.is_focused(css("#scene"))) == (point, true)
    if not tab.is_visible("My turn") { expect (point, try_keys(tab)) == (point, (true, true)) }
    if tab.is_visible("Volume I") { tab.press_in("Volume I", "enter") }
    tab.press_in("8. Peer Review", "enter")
  }
}
