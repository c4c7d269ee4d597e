// The sticky note that says how a trial went.
import ./game { Report }
import ./pictures { Handwriting }
import ./stage

pub view Verdict(report: Report) {
  live onward = if report.grade is none { none } else { game.crossing.next() }

  <section class="verdict" aria-label="Result">
    if report.grade is some(grade) { <p class="grade"><Handwriting text={grade.mark}/></p> }
    <div role="alert">
      <h2><Handwriting text={report.note}/></h2>
      <p>{report.advice}</p>
    </div>
    <div class="row">
      if @onward is some(next) {
        <button class="primary" autofocus on.click={stage.start(next)}>"Next crossing"</button>
      }
      <button
        class.primary={@onward is none}
        autofocus={@onward is none}
        on.click={stage.start(game.crossing)}
      >
        "Try again"
      </button>
    </div>
  </section>
}
