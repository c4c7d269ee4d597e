// The sticky note that says how a trial went.
import ./game { Report }
import ./pictures { Handwriting }
import ./stage

pub view Verdict(report: Report) {
  <section class="verdict" aria-label="Result">
    if report.grade is some(grade) { <p class="grade"><Handwriting text={grade.mark}/></p> }
    <div role="alert">
      <h2><Handwriting text={report.note}/></h2>
      <p>{report.advice}</p>
    </div>
    <div class="row">
      <button
        class="primary"
        autofocus
        on.click={
          game.restart()
          stage.focus()
        }
      >
        "Try again"
      </button>
    </div>
  </section>
}
