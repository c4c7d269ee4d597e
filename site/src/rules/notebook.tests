import ./equipment { Piece }
import ./solutions { follow, replay, solution }
import ./trial { Setup }

test "a tracing has the wheel's track, and a lob for each throw" {
  var trial = Trial(Crossing.one_magnet.setup()), tracing = Tracing {}
  throws = solution(:one_magnet)
  while trial.outcome is none {
    follow(edit trial, throws)
    tracing.follow(trial)
  }

  // The magnet is thrown forward to about x = 835, and later back to about 690.
  expect tracing.lobs.map(lob => lob.dots.last()?.x else 0) is [790..=880, 650..=730]
  expect tracing.track[0].x is 430..=480 and tracing.track.last()?.x is some(1000..=1050)
}

test "a page keeps its last thirty ghosts and its best grade, and leaves other pages alone" {
  var book = Notebook {}
  expect book.record(:kettles, replay(:kettles, solution(:kettles)), Tracing {}) == 1
  for _ in 0..35 {
    _ = book.record(:kettles, Trial(Crossing.kettles.setup()), Tracing {})
  }

  leaf = book.leaf(:kettles)
  expect leaf.ghosts.map(ghost => ghost.number) == List.filled_by(30, index => index + 7)
  expect leaf.best == Grade.distinction and book.leaf(:gusts) == Leaf {}
}

test "a tracing has both of a box's flights" {
  var trial = Trial(Setup { pieces: [Piece { kind: :jack_in_the_box }] }), tracing = Tracing {}
  trial.throw(0, Vector(210.0, 530.0))
  while trial.outcome is none {
    trial.step()
    tracing.follow(trial)
  }

  expect tracing.lobs.map(lob => (lob.dots[0].x, lob.dots[lob.dots.size - 1].x))
    is [(450..=480, 190..=260), (180..=230, 1020..=1100)]
}
