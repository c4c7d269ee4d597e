import json
import test_tabs { BoundingBox, BrowserTab, TestColor, css, wait }
import ../player { color_at, open_game, pixels_per_unit, throw, turn_to }
import ../rules/crossings { Crossing }
import ../rules/notebook { Dot, Leaf, Notebook, Tracing }
import ../rules/trial { Outcome }

with test_tabs

// How red the paper is at each point. Pencil makes it less so.
fn shades(tab: BrowserTab, points: [Vector]) -> List<Int> {
  points.map(point => Int(color_at(tab, "#paper", point.x, point.y).r))
}

fn count_darker(before: [Int], after: [Int]) -> Int {
  List.filled_by(before.size, index => before[index] - after[index]).count(change => change > 5)
}

test "all thirty ghosts are drawn, and the newest five have their notes" {
  tab = open_game()
  tracks = List.filled_by(30, index => Vector(70.0, 205.0 + 10.0 * F64(index)))
  lines = List.filled_by(
    5,
    line => List.filled_by(12, step => Vector(375.0 + F64(step), 617.0 + 22.0 * F64(line))),
  )
  (blank_tracks, blank_lines) = (shades(tab, tracks), lines.map(line => shades(tab, line)))

  ghosts = List.filled_by(30, index => Ghost {
    number: index + 1,
    note: "Trial {index + 1}: kettle returned.",
    foot: Dot { x: 350, y: 205 + 10 * index },
    has_crashed: false,
    tracing: Tracing { track: [Dot { x: 50, y: 205 + 10 * index }] },
  })

  var book = Notebook {}
  book.leaves["first_principles"] = Leaf { trials: 30, ghosts }
  tab.store(:local, "notebook", json.encode(book))
  wait(200ms)

  expect count_darker(blank_tracks, shades(tab, tracks)) == 30
  for index, line in lines {
    expect count_darker(blank_lines[index], shades(tab, line)) > 0
  }
}

test "a failed trial's throw is penciled in where it flew" {
  tab = open_game()

  // The top of a lob to the far basket.
  summit = List.filled_by(16, step => Vector(790.0 + F64(step), 278.0))
  blank = shades(tab, summit)
  throw(tab, 1090.0, 430.0)
  wait(2s)
  expect shades(tab, summit) == blank
  tab.click("Start over")
  wait(200ms)
  expect count_darker(blank, shades(tab, summit)) >= 5
}

// Whether a color is the paper's, the pencil's or a blend of the two.
fn is_penciled(color: TestColor) -> Bool {
  shade = 251 - color.r
  (247 - shade - color.g).abs() <= 5 and (234 - shade * 128 / 149 - color.b).abs() <= 5
}

fn saved_captions(tab: BrowserTab) -> List<Caption> {
  book = json.decode<Notebook>(tab.stored(:local, "notebook") else "")
  captions(book.leaf(book.bookmark).ghosts)
}

// The captions of the open crossing that show some pencil, and have nothing on top of them.
fn readable_captions(tab: BrowserTab) -> List<Text> {
  scale = pixels_per_unit(tab)
  saved_captions(tab)
    .filter(caption => {
      var has_pencil = false
      for step in -15..=15 {
        at = (caption.middle + Vector(caption.half_width() * F64(step) / 15.0, -5.0)) * scale
        front = tab.color_at(css("#scene"), at.x, at.y)
        if front.a > 0 and not is_penciled(front) { return false }
        has_pencil = has_pencil
          or (if front.a > 0 { front } else { tab.color_at(css("#paper"), at.x, at.y) }).r < 190
      }

      has_pencil
    })
    .map(caption => caption.text)
}

test "after three crashes, all three notes and numbers can be read once he has landed" {
  set_time_limit(5m)
  tab = open_game()
  for _ in 0..3 {
    tab.click("Start over")
    wait(1s)
    throw(tab, 1090.0, 440.0)
    wait(16s)
  }

  readable = readable_captions(tab)
  expect readable.filter(text => text.starts_with("(")) == ["(3)", "(2)", "(1)"]
  expect readable.count(text => text.contains("m/s")) == 3
}

// Where a wheel can be when a trial ends.
type RopeX = Int where 400 <= it <= 1080
type RopeY = Int where 300 <= it <= 660
data Fall { x: RopeX, y: RopeY, has_crashed: Bool = false }

fn ghosts_of(falls: [Fall], first: Int = 1) -> List<Ghost> {
  List.filled_by(falls.size, index => Ghost {
    number: first + index,
    note: "Trial {first + index}: 2.47 m/s. Overshot the conclusion.",
    foot: Dot { x: falls[index].x, y: falls[index].y },
    has_crashed: falls[index].has_crashed,
    tracing: Tracing {},
  })
}

fn box_of(caption: Caption, corner: Vector = Vector {}, scale: F64 = 1.0) -> BoundingBox {
  start = corner + (caption.middle - Vector(caption.half_width(), 0.85 * caption.size)) * scale
  size = Vector(2.0 * caption.half_width(), 1.15 * caption.size) * scale
  BoundingBox { x: start.x, y: start.y, width: size.x, height: size.y }
}

test "wherever trials end, no note or number is on another, under him or off the sheet" (
  earlier: List<Fall>,
  last: Fall,
  repeats: u8,
  first: u16,
) {
  falls = earlier + List.filled(1 + Int(repeats) % 5, last)
  boxes = captions(ghosts_of(falls, first: first)).map(caption => box_of(caption))
  outcome = if last.has_crashed {
    Outcome.crashed(200)
  } else {
    each(Outcome.burst, Outcome.stranded)
  }

  landed = Ending { ..Ending(outcome, Vector(F64(last.x), F64(last.y))), seconds: 10.0 }.position()
  him = BoundingBox { x: landed.x - 40.0, y: landed.y - 60.0, width: 80.0, height: 110.0 }

  expect boxes.size == 2 * min(falls.size, 5)
  for box in boxes {
    expect boxes.count(other => other.overlaps(box)) == 1 and not box.overlaps(him)
    expect 0.0 < box.x < 1280.0 - box.width and 0.0 < box.y < 720.0 - box.height
  }
}

test "after any fall, no rope, balloon, burner or result covers a note or a number" {
  set_time_limit(5m)
  (crossing, throws, target) = each(
    (Crossing.first_principles, 1, Vector(465.0, 300.0)),
    (Crossing.hot_air, 5, Vector(600.0, 700.0)),
    (Crossing.publish, 2, Vector(600.0, 700.0)),
  )
  ghosts = ghosts_of([
    Fall { x: 450, y: 340 },
    Fall { x: 850, y: 420 },
    Fall { x: 1030, y: 480, has_crashed: true },
    Fall { x: 1030, y: 600, has_crashed: true },
  ])

  tab = open_game()
  var book = Notebook {}
  book.leaves[crossing.name] = Leaf { trials: 4, ghosts }
  tab.store(:local, "notebook", json.encode(book))
  turn_to(tab, crossing)
  for _ in 0..throws { throw(tab, target.x, target.y) }
  wait(10s)
  expect readable_captions(tab).size == 10

  for (width, height) in [(1280, 800), (1280, 620), (1280, 560), (844, 390), (568, 320)] {
    tab.resize(width, height)
    (paper, result) = (tab.bounding_box(css("#paper")), tab.bounding_box(css(".verdict")))
    for caption in saved_captions(tab) {
      box = box_of(caption, corner: Vector(paper.x, paper.y), scale: paper.width / 1280.0)
      expect not box.overlaps(result)
    }
  }
}
