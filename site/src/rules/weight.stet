// Weight always counts wherever it rests. This file works in whole grams, so that the books
// balance exactly.
import ./equipment { Piece, Side, Spot }

// This includes the unicycle. He often forgets lunch.
pub const professor_kilograms = 40

// How far a gram sinks the whole contraption, and how much further it tips its own side, in
// millionths of a unit of the sheet.
const sinking = 2000
const tipping = 750

// The grams that one balloon bears of a weight on the rope, by the law of the lever.
fn share(kilograms: Int, resting_at: Spot?, side: Side) -> Int {
  spot = resting_at else return 0
  match side {
    :near => kilograms * (1000 - spot)
    :far => kilograms * spot
  }
}

// The grams that one balloon bears of a piece. `rider` is where the professor is, and it's none
// once he has fallen off.
fn burden(piece: Piece, rider: Spot?, side: Side) -> Int {
  match piece.place {
    :held => share(piece.kilograms(), rider, side)
    :rope(spot) => share(piece.kilograms(), spot, side)
    :basket(holder) => if holder == side { piece.kilograms() * 1000 } else { 0 }
    :flying(_) | :lost | :melted => 0
  }
}

// All the grams that one balloon bears.
pub fn load(pieces: [Piece], rider: Spot?, side: Side) -> Int {
  share(professor_kilograms, rider, side) + pieces.sum(piece => burden(piece, rider, side))
}

// How far down the load would bring a balloon once it had settled, in millionths of a unit.
pub fn depth(pieces: [Piece], rider: Spot?, side: Side) -> Int {
  near = load(pieces, rider, :near)
  far = load(pieces, rider, :far)
  excess = if side == :near { near - far } else { far - near }
  sinking * (near + far) + tipping * excess
}

// The professor, his unicycle and all that he's hugging.
pub fn rolling_kilograms(pieces: [Piece]) -> Int {
  professor_kilograms
    + pieces.sum(piece => if piece.place is :held { piece.kilograms() } else { 0 })
}

spec fn resting_grams(piece: Piece) -> Int {
  if piece.place is :flying(_) | :lost { 0 } else { piece.kilograms() * 1000 }
}

// Between them, the balloons bear the professor and every piece that's at rest, and nothing else.
pub proof fn every_gram_counts(pieces: [Piece], rider: Spot) {
  claim load(pieces, rider, :near) + load(pieces, rider, :far) == 40_000 + pieces.sum(resting_grams)
}

// How far along the rope a piece presses down, times its weight.
spec fn leverage(piece: Piece, rider: Spot) -> Int {
  match piece.place {
    :held => piece.kilograms() * rider
    :rope(spot) => piece.kilograms() * spot
    :basket(:far) => piece.kilograms() * 1000
    else => 0
  }
}

// The far balloon's load balances the leverage of everything about the near basket.
pub proof fn leverage_balances(pieces: [Piece], rider: Spot) {
  claim load(pieces, rider, :far) == 40 * rider + pieces.sum(piece => leverage(piece, rider))
}

// Losing a piece that he held sends both balloons up, wherever he is.
pub proof fn a_miss_lifts_both(
  pieces: [Piece],
  after: [Piece],
  index: Int,
  rider: Spot,
  side: Side,
) {
  require 0 <= index < pieces.size and pieces[index].place is :held
  require identical(
    after,
    pieces[..index] + [Piece { ..pieces[index], place: :lost }] + pieces[index + 1..],
  )
  claim depth(after, rider, side) < depth(pieces, rider, side)
}

// Each bit of the way that he rolls sinks the far balloon, and lets the near one rise.
pub proof fn rolling_on_steepens(pieces: [Piece], from: Spot, to: Spot) {
  require from < to
  claim depth(pieces, to, :far) > depth(pieces, from, :far)
  claim depth(pieces, to, :near) < depth(pieces, from, :near)
}
