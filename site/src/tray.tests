import test_tabs { BoundingBox, BrowserTab, css, wait }
import ./player { aim, open_small, reading, throw, tray }

with test_tabs

test "the ice's tag gives its present weight, wherever it is" {
  set_time_limit(5m)
  tab = open_small(:diminishing_returns)
  wait(10s)
  expect tray(tab)[0] == "ice 60 kg"
  expect reading(tab, "#loads") == "Near balloon 116 kg, far balloon 39 kg"
  throw(tab, 1090.0, 430.0)
  wait(700ms)
  expect tray(tab)[0] == "ice 59 kg in the air"
  wait(4500ms)
  expect tray(tab)[0] == "ice 50 kg far basket"
}

test "ice that melts away in his arms gives way to the globe, and in the air it's lost" {
  set_time_limit(5m)
  tab = open_small(:diminishing_returns)
  wait(1500ms)
  tab.click("microscope 30 kg")
  throw(tab, 1100.0, 430.0)
  wait(29_700ms)
  aim(tab, 1090.0, 400.0)
  expect reading(tab, ".tray [aria-pressed=true]") == "ice 1 kg"
  expect reading(tab, "#aim") == "Aim: a miss"

  (is_thrown, tag) = each((false, "ice melted"), (true, "ice melted lost"))
  if is_thrown { throw(tab, 1090.0, 400.0) }
  wait(400ms)
  expect tray(tab)[0] == tag and reading(tab, ".tray [aria-pressed=true]") == "globe 25 kg"
}

fn encloses(outer: BoundingBox, inner: BoundingBox) -> Bool {
  outer.x <= inner.x <= outer.x + outer.width - inner.width
    and outer.y <= inner.y <= outer.y + outer.height - inner.height
}

test "every tag holds its writing at any size, and the jack-in-the-box's name is on one line" {
  set_time_limit(5m)
  tab = open_small(:thin_ice)
  throw(tab, 190.0, 500.0)
  throw(tab, 190.0, 500.0)
  wait(1500ms)
  expect tray(tab)[..2] == ["ice 57 kg near basket", "jack-in-the-box near basket"]
  for (width, height) in [(480, 280), (320, 520), (1080, 760), (1920, 1080)] {
    tab.resize(width, height)
    for place in 1..=4 {
      tag = ".tray button:nth-child({place})"
      parts = tab.bounding_boxes(css("{tag} :is(b, small, svg)"))
      expect parts.all(part => encloses(tab.bounding_box(css(tag)), part))
      expect not tab.overflows_horizontally(css("{tag} b"))
    }

    expect 12.5 < tab.bounding_box(css(".tray .long b")).height < 20.0
  }
}
