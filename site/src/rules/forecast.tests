import ./equipment { Piece }
import ./trial { Setup }
import ./weather { Weather }

fn arc_in(weather: Weather) -> Forecast {
  forecast(Trial(Setup { pieces: [Piece { kind: :flask }], weather }), 0, Vector(800.0, 500.0))
}

test "a wind of 100 has bent the arc by 50 after one second" {
  shift = arc_in(Weather { breeze: -100.0 }).lob.path[180] - arc_in(Weather {}).lob.path[180]
  expect (shift.x + 50.0).abs() < 6.0 and shift.y.abs() < 6.0
}

test "the arc allows for a gust that hasn't begun yet" {
  gusty = Weather { gusts: 200.0 }
  expect gusty.wind(0) == 0.0
  expect arc_in(gusty).lob.path[180].x > arc_in(Weather {}).lob.path[180].x + 25.0
}

test "the arc rises over a burner" {
  expect arc_in(Weather { burner_x: 600.0 }).lob.path[180].y
    < arc_in(Weather {}).lob.path[180].y - 50.0
}

test "the arc says where the piece will end up" {
  trial = Trial(Setup { pieces: [Piece { kind: :anvil }] })
  expect forecast(trial, 0, trial.rig.balloon(:far).rim).lob.landing == :basket(:far)
  expect forecast(trial, 0, Vector(800.0, 500.0)).lob.landing == :lost
}
