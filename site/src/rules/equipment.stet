// The laboratory's equipment, and the places where a piece of it can be.
import json { Json }
import ./sheet
import ./vector { Vector }

pub type Kilograms = Int where 1 <= it <= 100

// `sail` is how readily the air carries a thing along. One with a hook catches on the rope.
pub table Kind    | sail: F64 | has_hook: Bool {
  anvil           | 0.25      | false
  safe            | 0.3       | false
  microscope      | 0.4       | false
  globe           | 0.7       | false
  thesis          | 0.9       | false
  flask           | 1.0       | false
  magnet          | 0.3       | true
  kettle          | 0.8       | true
  goose           | 1.3       | true
  ice             | 0.25      | false
  jack_in_the_box | 0.3       | false
}

pub Kind is Json

pub fn Kind.noun(self) -> Text { @name.replace("_", "-") }

// What a thing weighs when it's supplied. Ice doesn't keep that weight, so this is private, and all
// other code has to ask the piece what it weighs now.
table supplied_kilograms(kind: Kind) -> Kilograms {
  :anvil           => 60
  :safe            => 45
  :microscope      => 30
  :globe           => 25
  :thesis          => 20
  :flask           => 10
  :magnet          => 55
  :kettle          => 20
  :goose           => 15
  :ice             => 60
  :jack_in_the_box => 45
}

// How long a jack-in-the-box sits in a basket before it springs.
const spring_ticks = 4 * sheet.ticks_per_second

// The professor sets out from the near side, which is on the left.
pub type Side = near | far

pub table opposite(side: Side) -> Side {
  :near => :far
  :far  => :near
}

// A point on the rope, in thousandths of the way from the near basket to the far one.
pub type Spot = Int where 0 <= it <= 1000

// `turn` is how far it has tumbled, in radians. `age` counts the ticks since the throw or the
// spring, and `eraser_ticks` those since it was clear of any eraser.
pub data Flight {
  position: Vector,
  velocity: Vector,
  turn: F64 = 0.0,
  age: Int = 0,
  eraser_ticks: Int = 0,
  is_spring: Bool = false,
}

pub type Place = held | flying(Flight) | basket(Side) | rope(Spot) | lost | melted

// Only ice melts, and it's gone just when it weighs nothing. If that's in the air, or after a miss,
// its place is `lost`.
pub data Piece {
  kind: Kind,
  place: Place = :held,
  kilograms_melted: Int = 0,

  // These are for a jack-in-the-box. The countdown is in ticks, and runs once it's in a basket.
  countdown: Int = spring_ticks,
  sprang_from: Side? = none,
}
  where 0 <= kilograms_melted <= (if kind is :ice { supplied_kilograms(kind) } else { 0 })
    and (place is :lost or (place is :melted) == (kilograms_melted == supplied_kilograms(kind)))

// What it weighs now.
pub fn Piece.kilograms(self) -> Int {
  claim if @kind is :ice {
    result == 60 - @kilograms_melted
  } else {
    result == supplied_kilograms(@kind)
  }

  claim result >= 0 and (result > 0 or @place is :melted | :lost)

  supplied_kilograms(@kind) - @kilograms_melted
}

// How much of it has melted, from 0 to 1.
pub fn Piece.share_melted(self) -> F64 { F64(@kilograms_melted) / F64(supplied_kilograms(@kind)) }

// Whether it's ice, and some is left.
pub fn Piece.can_melt(self) -> Bool { @kind is :ice and @kilograms() > 0 }

// The piece once a kilogram more has melted.
pub fn Piece.thawed(self) -> Piece {
  proved require @can_melt()

  place: Place = match @place {
    _ if @kilograms() > 1 => @place
    :flying(_) | :lost => :lost
    else => :melted
  }

  Piece { ..self, place, kilograms_melted: @kilograms_melted + 1 }
}

// Whether it's a jack-in-the-box that has landed in a basket, and hasn't sprung.
pub fn Piece.is_wound(self) -> Bool {
  @kind is :jack_in_the_box and @place is :basket(_) and @sprang_from is none
}
