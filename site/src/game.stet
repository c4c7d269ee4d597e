// The state of play.
import storage
import ./drawing/ending { Ending }
import ./drawing/exclamations { Exclamation }
import ./rules/coaching
import ./rules/crossings { Crossing }
import ./rules/notebook { Notebook, Tracing }
import ./rules/remarks { Grade }
import ./rules/sheet
import ./rules/skipping
import ./rules/solutions { Throw }
import ./rules/trial { Outcome, Trial }
import ./rules/vector { Vector }
import ./sound

pub data Report { note: Text, advice: Text, grade: Grade? = none }

live saved = storage.slot("notebook", Notebook {})
pub live book = @saved.value
pub live leaf = @book.leaf(@crossing)

pub var crossing = Crossing.first_principles
pub var trial = Trial(Crossing.first_principles.setup())

// The piece that he'll throw next.
pub var chosen: Int? = 0

// In a worked example the professor makes his own throws, and nothing goes in the notebook.
pub var is_example = false
live script: List<Throw> = if @is_example { solutions.solution(@crossing) } else { [] }

// The worked example's next throw, once it's less than a second away.
pub live cue = @script.first_where(throw => 0 <= throw.tick - @trial.tick < sheet.ticks_per_second)

// These are set when the trial ends.
pub var finale: Ending? = none
var report: Report? = none

// The report waits until the player has seen what happened.
pub live shown_report = if (@finale?.seconds else 0.0) > 1.1 { @report } else { none }

pub live tip = if @crossing == :first_principles and @leaf.best is none and not @is_example {
  coaching.tip(@trial)
} else {
  none
}

pub var noises: List<Exclamation> = []

var tracing = Tracing {}

pub fn resume() { start(@book.bookmark) }

// This starts over, so that the trial isn't written up again if Back brings the page to life.
pub fn leave() {
  if is_under_way() { start(@crossing) }
}

pub fn start(next: Crossing, as_example: Bool = false) {
  // A trial that's left unfinished counts as a failure.
  if is_under_way() { _ = write_up() }
  if next != @book.bookmark { @saved.change(it => it.bookmark = next) }
  @tracing = Tracing {}
  @noises = []
  @crossing = next
  @is_example = as_example
  @finale = none
  @report = none
  @trial = Trial(@crossing.setup())
  @chosen = 0
}

fn is_under_way() -> Bool {
  @trial.outcome is none and @trial.first_throw is not none and not @is_example
}

pub fn choose(index: Int) {
  if @trial.can_throw(index) and not @is_example { @chosen = index }
}

pub fn choose_next() {
  (current, count) = (@chosen else 0, @trial.pieces.size)
  following = List.filled_by(count, offset => (current + offset + 1) % count)
  if following.first_where(index => @trial.can_throw(index)) is some(next) { choose(next) }
}

pub fn throw_at(target: Vector) {
  if @is_example { return }
  index = @chosen else return
  @trial.throw(index, target)
  refill_hands()
}

// Moves the game on by one tick.
pub fn step() {
  solutions.follow(edit @trial, @script)
  if @cue is some(throw) { @chosen = throw.index }
  @tracing.follow(@trial)
  if edit @finale is some(ended) { ended.seconds += sheet.tick_seconds }
  catch_up()
}

pub live can_skip = not @is_example and skipping.can_skip(@trial)

pub fn skip() {
  if not @can_skip { return }
  skipping.skip(edit @trial, edit @tracing)
  catch_up()
}

// Responds to what has happened on the trial's latest tick.
fn catch_up() {
  refill_hands()
  oldest = @trial.tick - exclamations.lifetime_ticks
  @noises.retain(noise => noise.tick > oldest)
  for event in @trial.take_events() {
    sound.play(event.happening)
    @noises.push(Exclamation(event, @trial))
    if event.happening is :ended(outcome) { conclude(outcome, event.position) }
  }
}

fn conclude(outcome: Outcome, foot: Vector) {
  @finale = Ending(outcome, foot)
  if @is_example {
    @report = Report {
      note: "Example: {remarks.remark(0, @trial)}",
      advice: "The rest is left as an exercise for the reader.",
    }
  } else {
    number = write_up()
    @report = Report {
      note: remarks.note(number, @trial),
      advice: remarks.advice(@trial),
      grade: remarks.grade(@trial),
    }
  }
}

// Returns the trial's number.
fn write_up() -> Int {
  (attempted, ended, traced) = (@crossing, @trial, @tracing)
  @saved.change(it => it.record(attempted, ended, traced))
}

// A choice stands for as long as it can, so scooping something up doesn't spoil the player's aim.
fn refill_hands() {
  if @chosen is some(index) and @trial.can_throw(index) { return }
  @chosen = if @trial.outcome is none {
    @trial.pieces.find_where(piece => piece.place is :held)
  } else {
    none
  }
}
