import json
import test_tabs { BoundingBox, BrowserTab, becomes_true, css, wait }
import ./player {
  cross_gently, knock_him_off, make_throws, make_worked_throws, open_game, open_small,
  pixels_per_unit, reading, throw, tray, turn_to, untouched,
}
import ./rules/crossings { Crossing }
import ./rules/notebook { Leaf, Notebook }
import ./rules/remarks { Grade }
import ./rules/solutions { at }

with test_tabs

test "doing what the first briefing says earns an A+" {
  set_time_limit(120s)
  tab = open_game()
  cross_gently(tab)
  expect tray(tab) == ["anvil far basket", "microscope near basket", "globe near basket"]
  expect reading(tab, "#loads") == "Near balloon 55 kg, far balloon 100 kg"
  speed = reading(tab, "#speed").replace("Speed ", "")
  expect reading(tab, ".verdict h2") == "Trial 1: arrived at {speed}."
  expect reading(tab, ".grade") == "A+" and not tab.has_text(css(".verdict"), "tenure")
  tab.press("enter")
  expect tray(tab) == ["anvil 60 kg", "globe 25 kg", "thesis 20 kg", "flask 10 kg"]
}

test "lobbing nothing back ends in a crash, which takes his weight off the balloons" {
  set_time_limit(120s)
  tab = open_game()
  throw(tab, 1090.0, 430.0)
  wait(14s)
  expect reading(tab, ".verdict h2").ends_with("Invent brakes.") and tab.count(css(".grade")) == 0
  expect reading(tab, "#loads").starts_with("Near balloon 0 kg")
}

test "the result says so when a throw has kicked him over the peg" {
  set_time_limit(120s)
  tab = open_game()
  tab.click("Start over")
  make_throws(tab, [at(1.5, 1, 1075, 430), at(2.5, 2, 1075, 430), at(4.3, 0, 1075, 430)])
  wait(1400ms)
  expect tab.texts(css(".verdict :is(h2, p)")) == [
    "Trial 1: went the wrong way.",
    "That throw kicked him over the peg. Throw while he's leaning on it, or once he's well clear.",
  ]
}

test "nothing can be thrown after a fall, and Enter starts the next trial" {
  tab = open_game()
  knock_him_off(tab)
  expect reading(tab, ".verdict h2") == "Trial 1: anvil returned."
  expect tab.count(css(".tray button:enabled")) == 0
  tab.press("enter")
  expect tab.count(css(".verdict")) == 0 and tab.is_focused(css("#scene"))
  tab.click("globe 25 kg")
  knock_him_off(tab)
  expect reading(tab, ".verdict h2") == "Trial 2: globe returned."
}

fn store_grades(tab: BrowserTab, graded: [Crossing]) {
  leaves = Map.of(graded, crossing => (Text(crossing.name), Leaf { best: Grade.pass }))
  tab.store(:local, "notebook", json.encode(Notebook { leaves }))
}

// Finishes the first crossing, in a notebook where these others have been graded.
fn cross_after(tab: BrowserTab, graded: [Crossing]) {
  store_grades(tab, graded)
  cross_gently(tab)
}

test "finishing the last of the first nine earns tenure, and the last of all makes him emeritus" {
  set_time_limit(120s)
  (graded, line) = each(
    (Crossing.all[1..9], "Volume I is done. The professor has tenure!"),
    (Crossing.all[1..], "All fifteen crossings are done. The professor is emeritus!"),
    (Crossing.all[2..], ""),
  )
  tab = open_small(:first_principles)
  cross_after(tab, graded)
  expect reading(tab, ".grade") == "A+" and reading(tab, ".verdict b") == line
}

test "taken in order, the ninth crossing finishes Volume I, and the fifteenth finishes them all" {
  set_time_limit(5m)
  (last, line) = each(
    (Crossing.publish, "Volume I is done. The professor has tenure!"),
    (Crossing.thin_ice, "All fifteen crossings are done. The professor is emeritus!"),
  )
  tab = open_small(last)
  store_grades(tab, Crossing.all[..last.number() - 1])
  make_worked_throws(tab, last)
  expect becomes_true(20s, () => tab.count(css(".verdict")) == 1)
  expect reading(tab, ".verdict b") == line
}

test "the last crossing leads on to the first that has no grade" {
  set_time_limit(5m)
  tab = open_small(:thin_ice)
  make_worked_throws(tab, :thin_ice)
  expect becomes_true(20s, () => tab.count(css(".verdict")) == 1)
  tab.click("Next crossing")
  expect tab.attribute("1. First Principles", "aria-pressed") == "true"
  expect tab.is_visible("Volume II") and tray(tab) == untouched
}

test "the last crossing leads nowhere once all the others are graded" {
  set_time_limit(5m)
  tab = open_small(:thin_ice)
  store_grades(tab, Crossing.all[..14])
  make_worked_throws(tab, :thin_ice)
  expect becomes_true(20s, () => tab.count(css(".verdict")) == 1)
  expect tab.texts(css(".verdict button")) == ["Try again"] and tab.is_focused("Try again")
}

test "a worked example earns no grade, and leads to a trial of the player's own" {
  set_time_limit(5m)
  tab = open_small(:first_principles)
  tab.press("e")
  expect becomes_true(30s, () => tab.count(css(".verdict")) == 1)
  expect tab.texts(css(".verdict :is(h2, p, button)")) == [
    "Example: arrived at 0.84 m/s.",
    "The rest is left as an exercise for the reader.",
    "Try it",
  ]
  tab.click("Try it")
  expect reading(tab, "#notes li") == "" and tab.count(css("nav small")) == 0
  wait(3s)
  expect tray(tab) == untouched
  throw(tab, 1075.0, 430.0)
  expect tray(tab)[0] == "anvil in the air"
}

// For the heading and then the briefing, whether it's written on the paper.
fn written_lines(tab: BrowserTab) -> List<Bool> {
  scale = pixels_per_unit(tab)
  across = List.filled_by(20, step => 600.0 + 2.0 * F64(step))
  [113.0, 150.0].map(
    y => across.any(x => tab.color_at(css("#paper"), x * scale, y * scale).r < 170)
  )
}

// Whether the result lies across the heading or the briefing.
fn cuts_writing(tab: BrowserTab) -> Bool {
  (sheet, note) = (tab.bounding_box(css("#paper")), tab.bounding_box(css(".verdict")))
  scale = pixels_per_unit(tab)
  writing = BoundingBox { ..sheet, y: sheet.y + 95.0 * scale, height: 65.0 * scale }
  note.overlaps(writing) and written_lines(tab).has(true)
}

test "after a crash, the result cuts no word of the heading or the briefing" {
  set_time_limit(120s)
  tab = open_game()
  throw(tab, 1090.0, 440.0)
  wait(14s)
  expect not cuts_writing(tab)
  tab.click("Try again")
  wait(200ms)
  expect written_lines(tab) == [true, true]
}

type Ending = knock | crash | tenure | emeritus

test "at any size, a result is wholly in view, and is on no writing, tab, tag or button" {
  set_time_limit(5m)
  tab = open_small(:first_principles)
  match each(Ending.knock, Ending.crash, Ending.tenure, Ending.emeritus) {
    :knock => knock_him_off(tab)
    :tenure => cross_after(tab, Crossing.all[1..9])
    :emeritus => cross_after(tab, Crossing.all[1..])
    :crash => {
      // This has the longest advice.
      turn_to(tab, :spring_term)
      throw(tab, 210.0, 530.0)
      expect becomes_true(40s, () => tab.has_text(css("main"), "didn't stay behind him"))
    }
  }

  for (width, height) in [
    (1920, 1080), (1280, 800), (1280, 560), (820, 1180), (844, 390), (568, 320), (390, 800),
    (320, 568),
  ] {
    tab.resize(width, height)
    wait(200ms)
    note = tab.bounding_box(css(".verdict"))
    expect 0.0 <= note.x <= F64(width) - note.width and 0.0 <= note.y <= F64(height) - note.height
    expect not cuts_writing(tab)
    others = tab.bounding_boxes(css(".briefing, nav button, footer button"))
    expect not others.any(other => other.overlaps(note))
  }
}
