import json
import test_tabs { BrowserTab, becomes_true, css, wait }
import ./player {
  color_at, cross_gently, knock_him_off, make_throws, make_worked_throws, open_game, open_small,
  reading, throw, tray, turn_to,
}
import ./rules/solutions { at }

with test_tabs

fn notes(tab: BrowserTab) -> List<Text> { tab.texts(css("#notes li")) }

// Whether there's pencil on the first line of notes, below the peg.
fn has_pencil_note(tab: BrowserTab) -> Bool {
  List.filled_by(20, step => 340.0 + F64(step)).any(x => color_at(tab, "#paper", x, 617.0).r < 170)
}

test "a failure stays on its own page in pencil, even after a reload" {
  set_time_limit(120s)
  tab = open_game()
  expect not has_pencil_note(tab)
  knock_him_off(tab)
  expect has_pencil_note(tab)
  tab.click("7. Conservation of Magnet")
  tab.reload()
  wait(200ms)
  expect tray(tab) == ["magnet 55 kg"] and notes(tab).is_empty() and not has_pencil_note(tab)
  tab.click("1. First Principles")
  wait(200ms)
  expect notes(tab) == ["Trial 1: anvil returned."] and has_pencil_note(tab)
}

test "three crashes that are just alike each get a note of their own" {
  set_time_limit(5m)
  tab = open_small(:first_principles)
  for _ in 0..3 {
    make_throws(tab, [at(1.5, 0, 1075, 430)])
    earlier = notes(tab)
    wait(12_400ms)
    expect notes(tab) == earlier
    wait(200ms)
    expect notes(tab).size == earlier.size + 1
    tab.click("Start over")
  }

  expect notes(tab) == [
    "Trial 1: 2.48 m/s. Invent brakes.",
    "Trial 2: 2.48 m/s. Overshot the conclusion.",
    "Trial 3: 2.48 m/s. Basket unamused.",
  ]
}

test "starting over counts as a trial only if something was thrown" {
  tab = open_game()
  tab.click("Start over")
  throw(tab, 800.0, 600.0)
  wait(300ms)
  tab.click("Start over")
  tab.click("Start over")
  expect notes(tab) == ["Trial 1: abandoned for tea."]
}

test "starting over counts even in the same frame as the throw" {
  tab = open_game()
  throw(tab, 800.0, 600.0)
  tab.press("r")
  expect notes(tab) == ["Trial 1: abandoned for tea."]
}

test "a trial that's cut short by a reload leaves its ghost" {
  tab = open_game()
  throw(tab, 800.0, 600.0)
  wait(2s)
  tab.reload()
  expect notes(tab) == ["Trial 1: abandoned for tea."]
}

type Exit = start_over | show_me | turn_page | reload | close
type Progress = untouched | thrown | failed | example

test "however a trial is left, it's written up just once if the player threw anything" {
  set_time_limit(5m)
  (exit, progress) = (each(Exit.all), each(Progress.all))
  tab = open_small(:first_principles)
  match progress {
    :untouched => {}
    :thrown => throw(tab, 800.0, 600.0)
    :failed => knock_him_off(tab)
    :example => {
      tab.click("Show me")
      wait(2s)
    }
  }

  match exit {
    :start_over => tab.press("r")
    :show_me => tab.press("e")
    :turn_page => tab.click("5. Errata")
    :reload => tab.reload()
    :close => tab.close()
  }

  reader = open_game()
  reader.click("1. First Principles")
  expect reading(reader, "#notes li") == match progress {
    :untouched | :example => ""
    :thrown => "Trial 1: abandoned for tea."
    :failed => "Trial 1: anvil returned."
  }
}

test "a grade is kept through a later failure" {
  set_time_limit(120s)
  tab = open_game()
  cross_gently(tab)
  tab.click("Try again")
  knock_him_off(tab)
  tab.reload()
  expect tab.is_visible("1. First Principles, graded A+") and reading(tab, "nav small") == "A+"
  expect notes(tab) == ["Trial 2: anvil returned."]
}

test "two tabs that fail at the same time both get into the notebook" {
  set_time_limit(120s)
  (first, second) = (open_game(), open_game())
  throw(first, 465.0, 300.0)
  knock_him_off(second)
  expect notes(first) == ["Trial 1: anvil returned.", "Trial 2: anvil returned."]
}

test "the game goes on if the saved notebook is unreadable, or storage is full" {
  tab = open_game()
  tab.store(:local, "notebook", "[oops")
  tab.reload()
  tab.set_storage_full(true)
  knock_him_off(tab)
  expect reading(tab, ".verdict h2") == "Trial 1: anvil returned."
}

test "in the browser, each worked example arrives just as it did when it was proved" {
  set_time_limit(5m)
  shown = each(Crossing.all)
  tab = open_small(shown)
  tab.click("Show me")
  proved = solutions.replay(shown, solutions.solution(shown))
  wait(1s * (proved.tick / 180 + 3))
  expect reading(tab, ".verdict h2") == "Example: {remarks.remark(0, proved)}"
  expect tab.count(css("nav small")) == 0
}

test "a player who makes the worked throws with the tags and the pointer earns an A+" {
  set_time_limit(5m)
  played = each(Crossing.all)
  tab = open_small(played)
  make_worked_throws(tab, played)
  expect becomes_true(60s, () => tab.count(css(".verdict")) == 1)
  expect reading(tab, ".grade") == "A+"
}

test "a worked example ignores the player's throws, and stopping it leaves no ghost" {
  tab = open_game()
  tab.click("Show me")
  throw(tab, 800.0, 600.0)
  expect tray(tab)[0] == "anvil 60 kg"
  expect becomes_true(4s, () => tray(tab)[0] == "anvil far basket")
  tab.click("My turn")
  expect notes(tab).is_empty()
  throw(tab, 800.0, 600.0)
  expect tray(tab)[0] == "anvil in the air"
}

// The game wrote this before it had a second volume. Only the kettle's dots have been thinned.
const old_notebook = `{"bookmark":"publish","leaves":{"kettles":{"trials":2,"best":"distinction",`
  + `"ghosts":[{"number":1,"note":"Trial 1: kettle returned.","foot":{"x":457,"y":492},`
  + `"has_crashed":false,"tracing":{"track":[],"lobs":[{"index":1,"kind":"kettle","dots":[`
  + `{"x":463,"y":453},{"x":476,"y":160},{"x":455,"y":354}]}]}}]},`
  + `"first_principles":{"trials":1,"best":"distinction","ghosts":[]},`
  + `"stiff_breeze":{"trials":1,"best":"distinction","ghosts":[]},`
  + `"gusts":{"trials":1,"best":"distinction","ghosts":[]},`
  + `"errata":{"trials":1,"best":"distinction","ghosts":[]},`
  + `"hot_air":{"trials":1,"best":"distinction","ghosts":[]},`
  + `"one_magnet":{"trials":1,"best":"distinction","ghosts":[]},`
  + `"peer_review":{"trials":1,"best":"distinction","ghosts":[]},`
  + `"publish":{"trials":1,"best":"distinction","ghosts":[]}}}`

test "a notebook with only Volume I keeps its grades and ghosts, and leads on to crossing 10" {
  set_time_limit(5m)
  tab = open_small(:first_principles)
  tab.store(:local, "notebook", old_notebook)
  tab.reload()
  expect tab.texts(css("nav small")) == List.filled(9, Text("A+"))
  turn_to(tab, :kettles)
  expect notes(tab) == ["Trial 1: kettle returned."]
  tab.click("Volume II")
  expect tab.count(css("nav small")) == 0
  tab.click("Volume I")

  turn_to(tab, :publish)
  make_worked_throws(tab, :publish)
  expect becomes_true(20s, () => tab.count(css(".verdict")) == 1)
  expect tab.has_text(css(".verdict"), "The professor has tenure!")
  tab.click("Next crossing")
  for _ in 0..2 {
    expect tab.attribute("10. Diminishing Returns", "aria-pressed") == "true"
    expect tray(tab)[0] == "ice 60 kg" and notes(tab).is_empty()
    tab.reload()
  }
}

test "a ghost in the second volume is saved with both of its box's flights" {
  set_time_limit(120s)
  tab = open_small(:spring_term)
  throw(tab, 210.0, 530.0)
  wait(8s)
  tab.reload()
  expect notes(tab) == ["Trial 1: abandoned for tea."]
  kept = json.decode<Notebook>(tab.stored(:local, "notebook") else "")
  expect kept.leaf(:spring_term).ghosts[0].tracing.lobs.map(lob => lob.kind)
    == [:jack_in_the_box, :jack_in_the_box]
}
