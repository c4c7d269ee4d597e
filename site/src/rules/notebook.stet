// What's kept of past trials: the best grades, and a ghost of each failure.
import json { Json }
import ./crossings { Crossing, Volume }
import ./equipment { Kind }
import ./remarks { Grade }
import ./trial { Trial }
import ./vector { Vector }

// A browser's storage is small, so beyond this many the oldest ghost on a page is rubbed out.
const most_ghosts = 30

const ticks_per_wheel_dot = 60
const ticks_per_flight_dot = 12

pub data Dot { x: Int, y: Int }
pub Dot is Json

fn Dot.new(point: Vector) -> Dot {
  Dot { x: point.x.round().to_int_clamped(), y: point.y.round().to_int_clamped() }
}

pub fn Dot.point(self) -> Vector { Vector(F64(@x), F64(@y)) }

pub data Lob { index: Int, kind: Kind, dots: List<Dot> = [] }
pub Lob is Json

// Where the wheel went in a trial, and where each throw did.
pub data Tracing { track: List<Dot> = [], lobs: List<Lob> = [] }
pub Tracing is Json

// Call this after every tick of the trial.
pub fn Tracing.follow(edit self, trial: Trial) {
  if trial.outcome is not none { return }
  if trial.unicycle.speed != 0.0 and trial.tick % ticks_per_wheel_dot == 0 {
    @track.push(Dot(trial.foot()))
  }

  for index, piece in trial.pieces {
    :flying(flight) = piece.place else continue
    if flight.age == 1 { @lobs.push(Lob { index, kind: piece.kind }) }
    if flight.age % ticks_per_flight_dot != 1 { continue }
    latest = @lobs.find_last_where(lob => lob.index == index) else continue
    @lobs[latest].dots.push(Dot(flight.position))
  }
}

pub data Ghost { number: Int, note: Text, foot: Dot, has_crashed: Bool, tracing: Tracing }
pub Ghost is Json

// The history of one crossing.
pub data Leaf { trials: Int = 0, best: Grade? = none, ghosts: List<Ghost> = [] }
pub Leaf is Json

fn rank(grade: Grade?) -> Int {
  if grade is some(earned) { Int(earned) } else { -1 }
}

// Writes up a trial that has ended, or has been given up.
pub fn Leaf.record(edit self, trial: Trial, tracing: Tracing) {
  claim @trials == old @trials + 1
  claim rank(@best) == max(rank(old @best), rank(remarks.grade(trial)))
  claim if trial.outcome is some(:arrived(_)) {
    @ghosts == old @ghosts
  } else {
    @ghosts.last()?.number == @trials
  }

  // No ghost is rubbed out until there are thirty, and then only the oldest. The new one has this
  // trial's own note and tracing.
  claim if trial.outcome is not some(:arrived(_)) {
    kept = (old @ghosts)[if old @ghosts.size < 30 { 0 } else { 1 }..]
    @ghosts.last() is some(ghost)
      and @ghosts == kept + [ghost]
      and ghost.note == remarks.note(@trials, trial)
      and ghost.tracing == tracing
  }

  @trials += 1
  grade = remarks.grade(trial)
  if rank(grade) > rank(@best) { @best = grade }
  if grade is not none { return }

  if @ghosts.size >= most_ghosts { _ = @ghosts.remove(0) }
  @ghosts.push(Ghost {
    number: @trials,
    note: remarks.note(@trials, trial),
    foot: Dot(trial.foot()),
    has_crashed: trial.outcome is some(:crashed(_)),
    tracing,
  })
}

// Leaves are filed under their crossings' names.
pub data Notebook { bookmark: Crossing = :first_principles, leaves: Map<Text, Leaf> = Map() }
pub Notebook is Json

pub fn Notebook.leaf(self, crossing: Crossing) -> Leaf { @leaves.get(crossing.name) else Leaf {} }

pub fn Notebook.first_unfinished(self) -> Crossing? {
  Crossing.all.first_where(crossing => @leaf(crossing).best is none)
}

pub type Honor = tenure | emeritus

pub fn Notebook.honor(self) -> Honor? {
  // Grades on the first nine crossings earn tenure, and on all of them make him emeritus.
  spec has_all = every crossing: Crossing { @leaf(crossing).best is not none }
  spec has_nine = every crossing: Crossing {
    Int(crossing) >= 9 or @leaf(crossing).best is not none
  }

  claim (result is some(:emeritus)) == has_all and (result is not none) == has_nine

  unfinished = @first_unfinished() else return Honor.emeritus
  if unfinished.volume() == Volume.first { none } else { Honor.tenure }
}

// Returns the trial's number.
pub fn Notebook.record(edit self, crossing: Crossing, trial: Trial, tracing: Tracing) -> Int {
  // The trial goes on its own crossing's leaf, and on no other.
  claim identical(@leaf(crossing), recorded(old @leaf(crossing), trial, tracing))
  claim result == @leaf(crossing).trials
  claim every other: Crossing {
    other == crossing or identical(@leaf(other), old @leaf(other))
  }

  edit leaf = @leaves.get_or_insert(crossing.name, Leaf {})
  leaf.record(trial, tracing)
  leaf.trials
}

fn recorded(take leaf: Leaf, trial: Trial, tracing: Tracing) -> Leaf {
  leaf.record(trial, tracing)
  leaf
}
