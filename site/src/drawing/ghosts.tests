import json
import test_tabs { BrowserTab, wait }
import ../player { color_at, open_game, throw }
import ../rules/notebook { Dot, Leaf, Notebook, Tracing }

with test_tabs

// How red the paper is at each point. Pencil makes it less so.
fn shades(tab: BrowserTab, points: [Vector]) -> List<Int> {
  points.map(point => Int(color_at(tab, "#paper", point.x, point.y).r))
}

fn count_darker(before: [Int], after: [Int]) -> Int {
  List.filled_by(before.size, index => before[index] - after[index]).count(change => change > 5)
}

test "all thirty ghosts are drawn, and the newest five have their notes" {
  tab = open_game()
  tracks = List.filled_by(30, index => Vector(70.0, 205.0 + 10.0 * F64(index)))
  lines = List.filled_by(
    5,
    line => List.filled_by(12, step => Vector(375.0 + F64(step), 617.0 + 22.0 * F64(line))),
  )
  (blank_tracks, blank_lines) = (shades(tab, tracks), lines.map(line => shades(tab, line)))

  ghosts = List.filled_by(30, index => Ghost {
    number: index + 1,
    note: "Trial {index + 1}: kettle returned.",
    foot: Dot { x: 350, y: 205 + 10 * index },
    has_crashed: false,
    tracing: Tracing { track: [Dot { x: 50, y: 205 + 10 * index }] },
  })

  var book = Notebook {}
  book.leaves["first_principles"] = Leaf { trials: 30, ghosts }
  tab.store(:local, "notebook", json.encode(book))
  wait(200ms)

  expect count_darker(blank_tracks, shades(tab, tracks)) == 30
  for index, line in lines {
    expect count_darker(blank_lines[index], shades(tab, line)) > 0
  }
}

test "a failed trial's throw is penciled in where it flew" {
  tab = open_game()

  // The top of a lob to the far basket.
  summit = List.filled_by(16, step => Vector(790.0 + F64(step), 278.0))
  blank = shades(tab, summit)
  throw(tab, 1090.0, 430.0)
  wait(2s)
  expect shades(tab, summit) == blank
  tab.click("Start over")
  wait(200ms)
  expect count_darker(blank, shades(tab, summit)) >= 5
}
