// The list of equipment, from which the player chooses what to throw next.
import ./game
import ./pictures { Apparatus }
import ./rules/equipment { Kind, Place }
import ./stage

table whereabouts(place: Place) -> Literal? {
  :held          => none
  :flying(_)     => "in the air"
  :basket(:near) => "near basket"
  :basket(:far)  => "far basket"
  :rope(_)       => "on the rope"
  :lost          => "lost"
  :melted        => "melted"
}

pub view Tray() {
  <div class="tray" role="group" aria-label="Equipment">
    for index, piece in game.trial.pieces key index {
      <Tag index={index} kind={piece.kind} away={whereabouts(piece.place)}/>
    }
  </div>
}

view Tag(index: Int, kind: Kind, away: Literal?) {
  <button
    class="plain"
    aria-pressed={game.chosen == index}
    disabled={not game.trial.can_throw(index)}
    on.click={
      game.choose(index)
      stage.focus()
    }
  >
    <Apparatus kind={kind}/>
    <span>
      <b>{kind.noun()}</b> " "
      <small>
        if away is some(place) { {place} } else { "{kind.kilograms} kg" }
      </small>
    </span>
  </button>
}
