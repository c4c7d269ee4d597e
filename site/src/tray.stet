// The list of equipment, from which the player chooses what to throw next.
import ./game
import ./pictures { Apparatus }
import ./presses
import ./rules/equipment { Kind, Piece, Place }

table whereabouts(place: Place) -> Literal? {
  :held or :melted => none
  :flying(_)       => "in the air"
  :basket(:near)   => "near basket"
  :basket(:far)    => "far basket"
  :rope(_)         => "on the rope"
  :lost            => "lost"
}

fn weight(piece: Piece) -> Text {
  if piece.kilograms() == 0 { "melted" } else { "{piece.kilograms()} kg" }
}

pub view Tray() {
  <div class="tray" role="group" aria-label="Equipment">
    for index, piece in game.trial.pieces key index {
      <Tag index={index} kind={piece.kind} weight={weight(piece)} away={whereabouts(piece.place)}/>
    }
  </div>
}

view Tag(index: Int, kind: Kind, weight: Str, away: Literal?) {
  <button
    class="plain"
    class.long={kind is :jack_in_the_box}
    aria-pressed={game.chosen == index}
    disabled={not game.trial.can_throw(index)}
    on.click={
      game.choose(index)
      presses.return_keys_to_sheet()
    }
  >
    <Apparatus kind={kind}/>
    <span>
      <b>
        {kind.noun()}
        if kind is :ice and away is not none { " {weight}" }
      </b> " "
      <small>
        if away is some(place) { {place} } else { {weight} }
      </small>
    </span>
  </button>
}
