// What a player does and sees, in the sheet's own units.
import test_tabs { BrowserTab, TestColor, css, open_blank_tab, open_tab, wait }
import ./rules/crossings { Crossing }
import ./rules/solutions { Throw, at, solution }
import ./rules/vector { Vector }

pub fn open_game() -> BrowserTab {
  tab = open_tab("/")
  tab.set_frame_rate(10)
  wait(200ms)
  tab
}

// Opens a crossing, from a notebook that's showing its first volume.
pub fn turn_to(tab: BrowserTab, crossing: Crossing) {
  if crossing.number() > 9 { tab.click("Volume II") }
  tab.click(css(`nav [data-tip="` + crossing.title + `"]`))
}

// A small window is much quicker to draw, which suits a long test.
pub fn open_small(crossing: Crossing) -> BrowserTab {
  tab = open_game()
  tab.resize(400, 700)
  turn_to(tab, crossing)
  tab
}

pub fn open_touch_screen(width: Int, height: Int) -> BrowserTab {
  tab = open_blank_tab()
  tab.add_touch_screen()
  tab.resize(width, height)
  tab.visit("/")
  tab.set_frame_rate(10)
  wait(200ms)
  tab
}

pub fn pixels_per_unit(tab: BrowserTab) -> F64 { tab.bounding_box(css("#scene")).width / 1280.0 }

pub fn color_at(tab: BrowserTab, canvas: Str, x: F64, y: F64) -> TestColor {
  scale = pixels_per_unit(tab)
  tab.color_at(css(canvas), x * scale, y * scale)
}

// The red, green and blue of a point in the scene.
pub fn rgb_at(tab: BrowserTab, point: Vector) -> (Int, Int, Int) {
  color = color_at(tab, "#scene", point.x, point.y)
  (color.r, color.g, color.b)
}

pub fn aim(tab: BrowserTab, x: F64, y: F64) {
  scale = pixels_per_unit(tab)
  tab.point_at(css("#scene"), x * scale, y * scale)
}

pub fn throw(tab: BrowserTab, x: F64, y: F64) {
  aim(tab, x, y)
  tab.pointer_down()
  tab.pointer_up()
}

// The first crossing's tags, before anything is thrown.
pub const untouched: List<Text> = ["anvil 60 kg", "microscope 30 kg", "globe 25 kg"]

pub fn tray(tab: BrowserTab) -> List<Text> { tab.texts(css(".tray button")) }
pub fn reading(tab: BrowserTab, selector: Str) -> Text { tab.texts(css(selector)).join(" | ") }

// Plays the first crossing as its briefing says, straight after it has opened.
pub fn cross_gently(tab: BrowserTab) {
  make_gentle_throws(tab)
  wait(12s)
}

pub fn make_gentle_throws(tab: BrowserTab) {
  throw(tab, 1090.0, 430.0)
  wait(6s)
  throw(tab, 190.0, 460.0)
  wait(1400ms)
  throw(tab, 190.0, 450.0)
}

// Makes each throw at its time, with the tags and the pointer, in a trial that has just begun.
pub fn make_throws(tab: BrowserTab, throws: [Throw]) {
  var tick = 0
  for due in throws {
    wait(1s * (due.tick - tick) / 180)
    tick = due.tick
    tab.click(css(".tray button:nth-child({due.index + 1})"))
    throw(tab, due.target.x, due.target.y)
  }
}

pub fn make_worked_throws(tab: BrowserTab, crossing: Crossing) {
  make_throws(tab, solution(crossing))
}

pub fn knock_him_off(tab: BrowserTab) {
  throw(tab, 465.0, 300.0)
  wait(2800ms)
}

// Lobs everything ahead on the first crossing, and waits until 4.0 s. He'll crash at 9.7 s.
pub fn throw_all_ahead(tab: BrowserTab) {
  make_throws(tab, [at(1.5, 0, 1075, 430), at(2.5, 1, 1075, 450), at(3.5, 2, 1075, 450)])
  wait(500ms)
}

// The result of a trial that has only just ended, which has to wait for his arrival or fall.
pub fn result_after_ending(tab: BrowserTab) -> Text {
  expect tab.is_disabled("Skip")
  wait(1s)
  expect tab.count(css(".verdict")) == 0
  wait(200ms)
  reading(tab, ".verdict h2")
}

// A point in the window, given in shares of a target's width and height.
pub fn point_in(tab: BrowserTab, target: Str, across: F64 = 0.5, down: F64 = 0.5) -> Vector {
  box = tab.bounding_box(target)
  Vector(box.x + across * box.width, box.y + down * box.height)
}

pub type Means = mouse | finger | space | enter

// Presses and lets go. A key goes to the focus, and the others to whatever is at `point`.
pub fn press_with(tab: BrowserTab, means: Means, point: Vector, held: Duration = 0s) {
  // A dialog's backdrop covers the window, and counts as part of it.
  front = css(if tab.count(css("dialog")) == 0 { "html" } else { "dialog" })
  offset = point - point_in(tab, front, across: 0.0, down: 0.0)
  match means {
    :mouse => {
      tab.point_at(front, offset.x, offset.y)
      tab.pointer_down()
      wait(held)
      tab.pointer_up()
    }
    :finger => {
      tab.finger_down(front, offset.x, offset.y)
      wait(held)
      tab.finger_up()
    }
    :space | :enter => {
      tab.key_down(means.name)
      wait(held)
      if held >= 500ms { tab.key_repeat(means.name) }
      tab.key_up(means.name)
    }
  }
}
