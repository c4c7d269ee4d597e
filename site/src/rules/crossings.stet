// The experiments in the notebook, in order.
import json { Json }
import ./equipment { Kind, Piece }
import ./flight { Hazard, Obstacle }
import ./trial { Setup }
import ./vector { Vector }
import ./weather { Weather }

pub table Crossing    | title: Str {
  first_principles    | "First Principles"
  stiff_breeze        | "A Stiff Breeze"
  kettles             | "The Kettle Hypothesis"
  gusts               | "Uncontrolled Variables"
  errata              | "Errata"
  hot_air             | "Mostly Hot Air"
  one_magnet          | "Conservation of Magnet"
  peer_review         | "Peer Review"
  publish             | "Publish or Perish"
  diminishing_returns | "Diminishing Returns"
  spring_term         | "Spring Term"
  reverse_engineering | "Reverse Engineering"
  resubmission        | "Revise and Resubmit"
  deadline            | "The Last Minute"
  thin_ice            | "On Thin Ice"
}

pub Crossing is Json

pub fn Crossing.number(self) -> Int { Int(self) + 1 }
pub fn Crossing.next(self) -> Crossing? { Crossing.all.get(@number()) }

pub table Volume | numeral: Str {
  first          | "I"
  second         | "II"
}

pub fn Crossing.volume(self) -> Volume {
  if @number() <= 9 { :first } else { :second }
}

pub fn Volume.crossings(self) -> List<Crossing> {
  Crossing.all.filter(crossing => crossing.volume() == self)
}

pub table briefing(crossing: Crossing) -> Str {
  :first_principles    => "Land the anvil in the far basket. Near the middle, lob the rest back into the near one."
  :stiff_breeze        => "Light things blow about. Hold to slow time, and move your aim until the dots turn green."
  :kettles             => "A handle catches on the rope and weighs it down. Scooping a kettle up again slows him."
  :gusts               => "The wind keeps changing its mind, and there's no anvil. Choose your moment and your sums."
  :errata              => "The eraser bounces things and the blot swallows them. Aim high to lob over the top."
  :hot_air             => "Someone has left the burner on. Its updraft lifts light things most."
  :one_magnet          => "One magnet has to do both jobs. Hang it on the rope ahead, and it can be thrown twice."
  :peer_review         => "The reviewers are sitting on the rope. They count as weight, and can be thrown."
  :publish             => "The binding is very close. Miss nothing."
  :diminishing_returns => "The ice melts from your first throw on, so its pull keeps fading. Don't brake too soon."
  :spring_term         => "In four seconds the box springs to the other basket. What pulls him on can brake him."
  :reverse_engineering => "The blot lies in wait for a box that springs home. To get ahead, first throw backward."
  :resubmission        => "The box will spring home and stall him. Scoop up a reviewer, and send it on ahead."
  :deadline            => "A box behind him brakes for only four seconds. Throw it late, so he arrives first."
  :thin_ice            => "Let the box do the pulling, and hug the ice until it's the right size for a brake."
}

pub fn Crossing.setup(self) -> Setup {
  match self {
    :first_principles => Setup { pieces: held([:anvil, :microscope, :globe]) }
    :stiff_breeze => Setup {
      pieces: held([:anvil, :globe, :thesis, :flask]),
      weather: Weather { breeze: -150.0, gusts: 40.0 },
    }
    :kettles => Setup {
      pieces: held([:safe, :kettle, :kettle]),
      weather: Weather { breeze: -90.0, gusts: 40.0 },
    }
    :gusts => Setup {
      pieces: held([:microscope, :globe, :thesis, :thesis, :flask]),
      weather: Weather { gusts: 240.0 },
    }
    :errata => Setup {
      pieces: held([:anvil, :microscope, :kettle, :flask]),
      weather: Weather { breeze: 50.0, gusts: 40.0 },
      obstacles: [obstacle(:eraser, 770.0, 290.0, 40.0), obstacle(:blot, 410.0, 228.0, 40.0)],
    }
    :hot_air => Setup {
      pieces: held([:safe, :globe, :thesis, :flask, :flask]),
      weather: Weather { breeze: 60.0, gusts: 50.0, burner_x: 760.0 },
    }
    :one_magnet => Setup { pieces: held([:magnet]), weather: Weather { gusts: 60.0 } }
    :peer_review => Setup {
      pieces: held([:safe, :thesis, :thesis]) + [goose(560), goose(700)],
      weather: Weather { breeze: 70.0, gusts: 70.0 },
    }
    :publish => Setup {
      pieces: held([:safe, :microscope, :kettle, :thesis]) + [goose(620)],
      level: 440.0,
      weather: Weather { breeze: -60.0, gusts: 170.0, burner_x: 860.0 },
      obstacles: [obstacle(:blot, 370.0, 175.0, 32.0)],
    }
    :diminishing_returns => Setup { pieces: held([:ice, :microscope, :globe]) }
    :spring_term => Setup { pieces: held([:jack_in_the_box, :microscope]) }
    :reverse_engineering => Setup {
      pieces: held([:jack_in_the_box, :globe, :thesis]),
      weather: Weather { breeze: 40.0, gusts: 20.0 },
      obstacles: [obstacle(:blot, 440.0, 240.0, 38.0)],
    }
    :resubmission => Setup {
      pieces: held([:jack_in_the_box, :globe]) + [goose(420), goose(490)],
      weather: Weather { gusts: 50.0 },
      obstacles: [obstacle(:eraser, 830.0, 230.0, 36.0)],
    }
    :deadline => Setup {
      pieces: held([:ice, :jack_in_the_box, :thesis]),
      level: 480.0,
      weather: Weather { breeze: -50.0, gusts: 60.0 },
      obstacles: [obstacle(:blot, 620.0, 220.0, 32.0)],
    }
    :thin_ice => Setup {
      pieces: held([:ice, :jack_in_the_box, :kettle]) + [goose(640)],
      level: 450.0,
      weather: Weather { gusts: 170.0, burner_x: 860.0 },
    }
  }
}

fn held(kinds: [Kind]) -> List<Piece> { kinds.map(kind => Piece { kind }) }

fn goose(spot: equipment.Spot) -> Piece { Piece { kind: :goose, place: :rope(spot) } }

fn obstacle(hazard: Hazard, x: F64, y: F64, radius: F64) -> Obstacle {
  Obstacle { hazard, center: Vector(x, y), radius }
}
