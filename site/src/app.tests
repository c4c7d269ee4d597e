import test_tabs { BrowserTab, TestColor, becomes_true, css, open_blank_tab, wait }
import ./player {
  color_at, make_worked_throws, open_game, open_touch_screen, reading, throw, turn_to,
}
import ./rules/coaching { Tip, tip }
import ./rules/crossings { Crossing }
import ./rules/equipment { Side }
import ./rules/playing { run_to }
import ./rules/trial { Trial }

with test_tabs

test "the page opens on a sheet of graph paper" {
  tab = open_game()
  expect color_at(tab, "#paper", 10.0, 310.0) == TestColor { r: 251, g: 247, b: 234, a: 255 }
}

test "the near balloon starts lower than the far one" {
  tab = open_game()

  // The near one bears 77.5 kg more, which puts the envelopes 58 units either side of 308.
  expect color_at(tab, "#scene", 201.0, 366.0) == TestColor { r: 236, g: 122, b: 98, a: 255 }
  expect color_at(tab, "#scene", 201.0, 290.0).a == 0
  expect color_at(tab, "#scene", 1096.0, 210.0) == TestColor { r: 83, g: 174, b: 187, a: 255 }
}

test "the README's three steps get a new player across" {
  set_time_limit(120s)
  tab = open_game()

  // This runs beside the page, which has been open for 0.2 s, to say where the rims are.
  var shadow = Trial(Crossing.first_principles.setup())
  for (index, tenths, side) in [(0, 20, Side.far), (1, 80, Side.near), (2, 90, Side.near)] {
    wait(100ms * (tenths - max(shadow.tick / 18, 2)))
    run_to(edit shadow, F64(tenths) / 10.0)
    expect (tip(shadow) == Tip.sink_near) == (side == :near)
    rim = shadow.rig.balloon(side).rim
    shadow.throw(index, rim)
    throw(tab, rim.x, rim.y)
  }

  expect becomes_true(20s, () => tab.count(css(".verdict")) == 1)
  expect reading(tab, ".verdict h2").starts_with("Trial 1: arrived at")
}

test "random clicks and keys never make the page panic" {
  set_time_limit(5m)
  tab = open_game()
  tab.set_frame_rate(2)
  tab.run_random_steps(60)
}

test "the fullest crossing fits a phone either way up, a tablet and a small laptop" {
  (width, height) = each((360, 740), (844, 390), (820, 1180), (1366, 650))
  tab = open_game()
  tab.resize(width, height)
  tab.click("4. Uncontrolled Variables")
  expect not tab.overflows_horizontally(css("html"))
  for box in tab.bounding_boxes(css("button, #scene")) {
    expect box.y >= 0.0 and box.y + box.height <= F64(height)
  }
}

// Whether the sheet, the tabs, the tags and six buttons are all wholly in a window of this size,
// with none of them on another.
fn fits(tab: BrowserTab, width: Int, height: Int, tabs: Int = 9, tags: Int = 5) -> Bool {
  tab.resize(width, height)
  boxes = tab.bounding_boxes(css("button, #scene"))
  boxes.size == 1 + tabs + tags + 6 and boxes.all(box => {
    0.0 <= box.x <= F64(width) - box.width
      and 0.0 <= box.y <= F64(height) - box.height
      and boxes.count(other => other.overlaps(box)) == 1
  })
}

test "five tags and the buttons fit a short window" {
  tab = open_game()
  tab.click("4. Uncontrolled Variables")
  (width, height) = each((1280, 560), (568, 320))
  expect fits(tab, width, height)
}

test "everything is in view at any size, with a mouse or a finger, and the sheet keeps its shape" {
  set_time_limit(5m)
  tab = open_blank_tab()
  if each(false, true) { tab.add_touch_screen() }
  tab.visit("/")
  tab.click("4. Uncontrolled Variables")

  // These lie on both sides of each size at which the styles change.
  for width in [320, 360, 480, 568, 660, 661, 760, 761, 930, 1080, 1081, 1920] {
    for height in [280, 320, 400, 520, 521, 568, 660, 661, 760, 761, 1080] {
      if width < 480 and height < 520 { continue }
      expect fits(tab, width, height)
      sheet = tab.bounding_box(css("#scene"))
      expect (sheet.width / sheet.height - 16.0 / 9.0).abs() < 0.01 and sheet.width >= 200.0
    }
  }
}

test "in the smallest windows, every crossing is two taps away at most, and wholly in view" {
  set_time_limit(5m)
  (width, height) = each((480, 280), (320, 520))
  tab = open_touch_screen(width, height)
  for crossing in Crossing.all {
    if crossing.number() == 10 { tab.tap("Volume II") }
    label = "{crossing.number()}. {crossing.title}"
    tab.tap(label)
    tabs = if crossing.number() <= 9 { 9 } else { 6 }
    expect tab.attribute(label, "aria-pressed") == "true"
    expect fits(tab, width, height, tabs: tabs, tags: crossing.setup().pieces.size)
  }
}

test "Skip comes and goes without moving anything, and the result puts no button where it was" {
  set_time_limit(5m)
  (width, height) = each((320, 520), (390, 800), (480, 280), (930, 661), (1280, 800))
  tab = open_touch_screen(width, height)
  turn_to(tab, :spring_term)
  places = css("#scene, .tray, nav button, .tools button")
  (before, skip) = (tab.bounding_boxes(places), tab.bounding_box("Skip"))
  make_worked_throws(tab, :spring_term)
  expect tab.is_enabled("Skip") and tab.bounding_boxes(places) == before
  tab.tap("Skip")
  expect tab.is_disabled("Skip") and tab.bounding_boxes(places) == before
  wait(1500ms)
  expect tab.is_visible("Next crossing")
  expect not tab.bounding_boxes(css("button:enabled")).any(box => box.overlaps(skip))
}

test "five tags and the toolbar share one line in a small laptop's window" {
  tab = open_game()
  tab.click("4. Uncontrolled Variables")
  tab.resize(900, 560)
  expect tab.bounding_box(css(".tray")).height < 50.0
}
