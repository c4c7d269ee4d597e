// The notebook's contents, with a tab for each crossing.
import ./game
import ./pictures { Handwriting }
import ./rules/crossings { Crossing }
import ./stage

pub view Contents() {
  <nav aria-label="Crossings">
    for crossing in Crossing.all {
      best = game.book.leaf(crossing).best
      <button
        class="plain"
        data-tip={crossing.title}
        aria-label="{crossing.number()}. {crossing.title}{best.map(grade => ", graded {grade.mark}") else ""}"
        aria-pressed={game.crossing == crossing}
        on.click={stage.start(crossing)}
      >
        <Handwriting text="{crossing.number()}"/>
        if best is some(grade) { <small>{grade.mark}</small> }
      </button>
    }
  </nav>
}
