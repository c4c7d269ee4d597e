import json
import test_tabs { BrowserTab, TestColor, css, wait }
import ../player { color_at, open_game, pixels_per_unit, throw }
import ../rules/notebook { Dot, Leaf, Notebook, Tracing }

with test_tabs

// How red the paper is at each point. Pencil makes it less so.
fn shades(tab: BrowserTab, points: [Vector]) -> List<Int> {
  points.map(point => Int(color_at(tab, "#paper", point.x, point.y).r))
}

fn count_darker(before: [Int], after: [Int]) -> Int {
  List.filled_by(before.size, index => before[index] - after[index]).count(change => change > 5)
}

test "all thirty ghosts are drawn, and the newest five have their notes" {
  tab = open_game()
  tracks = List.filled_by(30, index => Vector(70.0, 205.0 + 10.0 * F64(index)))
  lines = List.filled_by(
    5,
    line => List.filled_by(12, step => Vector(375.0 + F64(step), 617.0 + 22.0 * F64(line))),
  )
  (blank_tracks, blank_lines) = (shades(tab, tracks), lines.map(line => shades(tab, line)))

  ghosts = List.filled_by(30, index => Ghost {
    number: index + 1,
    note: "Trial {index + 1}: kettle returned.",
    foot: Dot { x: 350, y: 205 + 10 * index },
    has_crashed: false,
    tracing: Tracing { track: [Dot { x: 50, y: 205 + 10 * index }] },
  })

  var book = Notebook {}
  book.leaves["first_principles"] = Leaf { trials: 30, ghosts }
  tab.store(:local, "notebook", json.encode(book))
  wait(200ms)

  expect count_darker(blank_tracks, shades(tab, tracks)) == 30
  for index, line in lines {
    expect count_darker(blank_lines[index], shades(tab, line)) > 0
  }
}

test "a failed trial's throw is penciled in where it flew" {
  tab = open_game()

  // The top of a lob to the far basket.
  summit = List.filled_by(16, step => Vector(790.0 + F64(step), 278.0))
  blank = shades(tab, summit)
  throw(tab, 1090.0, 430.0)
  wait(2s)
  expect shades(tab, summit) == blank
  tab.click("Start over")
  wait(200ms)
  expect count_darker(blank, shades(tab, summit)) >= 5
}

// Whether a color is the paper's, the pencil's or a blend of the two.
fn is_penciled(color: TestColor) -> Bool {
  shade = 251 - color.r
  (247 - shade - color.g).abs() <= 5 and (234 - shade * 128 / 149 - color.b).abs() <= 5
}

// The captions of the open crossing that show some pencil, and have nothing on top of them.
fn readable_captions(tab: BrowserTab) -> List<Text> {
  book = json.decode<Notebook>(tab.stored(:local, "notebook") else "")
  scale = pixels_per_unit(tab)
  captions(book.leaf(book.bookmark).ghosts)
    .filter(caption => {
      var has_pencil = false
      for step in -15..=15 {
        at = (caption.middle + Vector(caption.half_width() * F64(step) / 15.0, -5.0)) * scale
        front = tab.color_at(css("#scene"), at.x, at.y)
        if front.a > 0 and not is_penciled(front) { return false }
        has_pencil = has_pencil
          or (if front.a > 0 { front } else { tab.color_at(css("#paper"), at.x, at.y) }).r < 190
      }

      has_pencil
    })
    .map(caption => caption.text)
}

test "after three crashes, all three notes and numbers can be read once he has landed" {
  set_time_limit(5m)
  tab = open_game()
  for _ in 0..3 {
    tab.click("Start over")
    wait(1s)
    throw(tab, 1090.0, 440.0)
    wait(16s)
  }

  readable = readable_captions(tab)
  expect readable.filter(text => text.starts_with("(")) == ["(3)", "(2)", "(1)"]
  expect readable.count(text => text.contains("m/s")) == 3
}
