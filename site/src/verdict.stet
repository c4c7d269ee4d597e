// The sticky note that says how a trial went.
import ./game { Report }
import ./pictures { Handwriting }
import ./rules/notebook { Honor }
import ./stage

table citation(honor: Honor) -> Str {
  :tenure   => "Volume I is done. The professor has tenure!"
  :emeritus => "All fifteen crossings are done. The professor is emeritus!"
}

pub view Verdict(report: Report) {
  live onward = if report.grade is none {
    none
  } else {
    game.crossing.next() else game.book.first_unfinished()
  }

  <section class="verdict" aria-label="Result">
    if report.grade is some(grade) { <p class="grade"><Handwriting text={grade.mark}/></p> }
    <div role="alert">
      <h2><Handwriting text={report.note}/></h2>
      <p>{report.advice}</p>
      if report.grade is not none and game.book.honor() is some(honor) {
        <p><b>{citation(honor)}</b></p>
      }
    </div>
    <div class="row">
      if @onward is some(next) {
        <button class="primary" autofocus on.click={stage.start(next)}>"Next crossing"</button>
      }
      <button
        class.primary={@onward is none}
        autofocus={@onward is none}
        on.click={stage.start(game.crossing)}
      >
        if game.is_example { "Try it" } else { "Try again" }
      </button>
    </div>
  </section>
}
