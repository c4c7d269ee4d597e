// The notebook's contents, with a tab for each crossing of one volume at a time.
import ./game
import ./pictures { Handwriting }
import ./rules/crossings { Volume }
import ./stage

// This is the open crossing's volume, unless the player is browsing the other.
var volume = Volume.first
live other: Volume = if @volume is :first { :second } else { :first }

task follow_crossing {
  restart on game.crossing

  @volume = game.crossing.volume()
}

pub view Contents() {
  <nav aria-label="Crossings">
    for crossing in @volume.crossings() {
      best = game.book.leaf(crossing).best
      <button
        class="plain"
        data-tip={crossing.title}
        aria-label="{crossing.number()}. {crossing.title}{best.map(grade => ", graded {grade.mark}") else ""}"
        aria-pressed={game.crossing == crossing}
        on.click={stage.start(crossing)}
      >
        <Handwriting text="{crossing.number()}"/>
        if best is some(grade) { <small>{grade.mark}</small> }
      </button>
    }
    <button
      class="plain volume"
      data-tip="Volume {@other.numeral}"
      aria-label="Volume {@other.numeral}"
      on.click={@volume = @other}
    >
      <span>"Vol."</span>
      <b>{@other.numeral}</b>
    </button>
  </nav>
}
