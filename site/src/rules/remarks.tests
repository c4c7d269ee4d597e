import ./crossings { Crossing }
import ./equipment { Side }
import ./playing { arrives_at, holding, is_about, play, run_out, run_to_change, throw_to }
import ./solutions { Throw, at, replay, solution }
import ./trial { rolling_back }
import ./vector { Vector }

const anvil_across = at(1.5, 0, 1075, 430)

test "each way of failing has its own note" {
  expect note(6, replay(:kettles, [at(0.0, 1, 520, 200)])) == "Trial 6: kettle returned."
  expect note(2, Trial(Crossing.kettles.setup())) == "Trial 2: abandoned for tea."
  expect note(3, replay(:one_magnet, [at(0.0, 0, 200, 510)])) == "Trial 3: hill remained uphill."
  expect note(4, replay(:one_magnet, [at(0.0, 0, 0, 100)])) == "Trial 4: magnet mislaid."
  expect note(5, replay(:publish, [at(0.0, 0, 700, 600), at(0.0, 1, 700, 600)]))
    == "Trial 5: binding confirmed sharp."
  expect note(7, replay(:one_magnet, [at(1.5, 0, 835, 479), at(15.0, 0, 200, 430)]))
    == "Trial 7: went the wrong way."
  expect note(1, replay(:first_principles, [anvil_across])).ends_with(" m/s. Invent brakes.")
}

test "only an arrival is graded, and a brisk one gets less" {
  expect grade(replay(:first_principles, [anvil_across])) is none
  late = replay(:first_principles, [anvil_across, at(9.5, 1, 185, 460), at(10.7, 2, 185, 450)])
  expect late.outcome is some(:arrived(91..=120)) and grade(late) == Grade.merit
  careless = replay(:stiff_breeze, solution(:stiff_breeze)[..3] + [at(10.0, 3, 500, 700)])
  expect careless.outcome is some(:arrived(91..=120)) and grade(careless) == Grade.pass
}

test "an arrival is told what it lacks for an A+" {
  perfect = replay(:first_principles, [anvil_across, at(7.8, 1, 175, 460), at(9.2, 2, 175, 440)])
  expect grade(perfect) == Grade.distinction
  expect advice(perfect) == "Not a ripple in the tea, and nothing lost."

  brisk = replay(:first_principles, [anvil_across, at(9.5, 1, 185, 460), at(10.7, 2, 185, 450)])
  expect arrives_at(brisk, 111, "A")
  expect advice(brisk) == "For an A+, arrive at 0.90 m/s or less with all the equipment aboard."

  careless = replay(:gusts, solution(:gusts)[..4] + [at(14.0, 4, 800, 700)])
  expect careless.pieces[4].place is :lost and is_about(careless, 20.0)
  expect arrives_at(careless, 84, "A")
  expect advice(careless) == "For an A+, do it again with all the equipment aboard."
}

test "once he's stranded, he's told to keep more weight ahead" {
  trial = replay(:one_magnet, [at(1.5, 0, 200, 510)])
  expect trial.outcome is some(:stranded) and is_about(trial, 7.0)
  expect advice(trial)
    == "There's nothing left to throw, and it's still uphill. Keep more weight ahead of him until the middle."
}

test "an A+ can be had on every crossing" {
  crossing = each(Crossing.all)
  expect grade(replay(crossing, solution(crossing))) == Grade.distinction
}

test "a throw that's still on its way aboard isn't called a loss" {
  var trial = replay(:peer_review, solution(:peer_review)[..4] + [at(15.9, 4, 1070, 490)])
  (mark, advised) = (grade(trial), advice(trial))
  run_to_change(edit trial, 4)
  expect trial.pieces.all(piece => piece.place is :basket(_)) and mark == Grade.merit
  expect advised == "The goose was still in the air. For an A+, land everything before he arrives."
}

test "a box that's in mid-spring as he arrives is named, and isn't called a loss" {
  var trial = holding([:ice, :jack_in_the_box])
  play(edit trial, [at(1.5, 0, 1100, 430), at(11.0, 1, 190, 420)])
  run_out(edit trial)
  expect advice(trial).starts_with("The jack-in-the-box was still in the air.")
}

test "a burst isn't blamed on a miss if every throw went into a basket" {
  trial = replay(:publish, [at(1.6, 1, 140, 573), at(2.8, 0, 198, 451)])
  expect trial.outcome is some(:burst)
  expect trial.pieces[..2].all(piece => piece.place is :basket(:near))
  expect advice(trial)
    == "A balloon rises as weight leaves it, even for the other side. Keep some on each."
}

test "the advice to keep the equipment aboard is given only when some has been lost" {
  set_time_limit(120s)
  crossing = each(Crossing.all)

  // Each worked throw in turn is sent somewhere else, either when it's due or at the last moment.
  worked = solution(crossing)
  for changed, throw in worked {
    others = worked[..changed] + worked[changed + 1..]
    for tick in [throw.tick, replay(crossing, others).tick - 60] {
      for x in 80..1280 by 120 {
        trial = replay(crossing, others + [Throw { ..throw, tick, target: Vector(F64(x), 450.0) }])
        if trial.outcome is some(:burst | :arrived(0..=90)) {
          has_lost = trial.pieces.any(piece => piece.place is :lost)
          expect advice(trial).contains("equipment aboard") == has_lost
        }
      }
    }
  }
}

fn advice_after(crossing: Crossing, throws: [Throw]) -> Text { advice(replay(crossing, throws)) }

test "the advice allows for a box that has sprung" {
  expect advice_after(:spring_term, [at(1.5, 0, 210, 530)])
    == "He can only stop from 1.20 m/s. The box didn't stay behind him, so get weight there that will."
  expect advice_after(:resubmission, [at(2.9, 0, 1080, 450)])
    == "The box didn't stay ahead of him. Get more weight there before it springs."
  expect advice_after(:resubmission, [at(24.3, 1, 1090, 450), at(62.7, 0, 1080, 510)])
    == "The box sprang at him. See where the hollow dots go before you let go."
}

test "the advice allows for ice that has melted" {
  ice_across = at(1.5, 0, 1100, 430)
  expect advice_after(:diminishing_returns, [at(1.5, 1, 210, 550), at(2.8, 2, 1080, 420)])
    .starts_with("The ice is gone, and it's still uphill.")
  expect advice_after(:diminishing_returns, [
    ice_across,
    at(8.0, 2, 180, 450),
    at(9.9, 1, 180, 440),
  ]).starts_with("Ice pulls less as it melts.")
  expect advice_after(:diminishing_returns, [
    at(1.5, 2, 1100, 430), at(2.9, 0, 210, 520), at(4.4, 1, 1080, 410),
  ]).contains("Ice brakes less as it melts")
  expect advice_after(:thin_ice, [at(2.6, 1, 1090, 390)])
    .starts_with("A balloon rises as ice melts")
  expect advice_after(:deadline, [at(1.5, 1, 1100, 420)]).starts_with("Melting and misses both")
}

test "neither the ice nor the box is blamed for a failure that it had no part in" {
  expect advice_after(:deadline, [at(1.5, 0, 1100, 420)]).ends_with("behind him, and sooner.")
  expect advice_after(:thin_ice, [at(1.5, 0, 700, 700)]).starts_with("Every miss lightens")
  expect advice_after(:spring_term, [at(0.0, 0, 465, 300)]).starts_with("What goes up comes down.")
}

const went_over = "Trial 1: went the wrong way."

const kicked_over =
  "That throw kicked him over the peg. Throw while he's leaning on it, or once he's well clear."

fn anvil_last(seconds: F64) -> Trial {
  replay(:first_principles, [
    at(1.5, 1, 1075, 430),
    at(2.5, 2, 1075, 430),
    at(seconds, 0, 1075, 430),
  ])
}

test "a throw that kicks him over the peg is blamed, and not weight behind him" {
  kicked = anvil_last(4.3)
  expect note(1, kicked) == went_over and is_about(kicked, 4.3)
  expect advice(kicked) == kicked_over
  expect anvil_last(each(3.8, 5.0)).outcome is some(:crashed(_))
}

test "a kick comes before the box, unless he was already rolling back too fast" {
  kicked = replay(:deadline, [at(1.0, 1, 1060, 430), at(4.2, 2, 180, 420), at(7.6, 0, 1060, 435)])
  expect kicked.pieces[1].sprang_from is not none
  expect note(1, kicked) == went_over and is_about(kicked, 7.8)
  expect advice(kicked) == kicked_over

  doomed =
    replay(:resubmission, [at(1.3, 0, 1046, 457), at(6.2, 1, 211, 436), at(11.4, 2, 1100, 410)])
  expect doomed.pieces[2].place is :flying(goose) and goose.age > 0
  expect note(1, doomed) == went_over and is_about(doomed, 11.7)
  expect advice(doomed).starts_with("The box didn't stay ahead of him.")
}

fn advice_at_peg(edit trial: Trial) -> Text {
  while trial.outcome is none and trial.tick < 900 { trial.step() }
  expect trial.outcome is some(:rolled_back)
  advice(trial)
}

test "a kick is blamed up to 1.20 m/s backward, even if another throw follows it" {
  (speed, is_blamed) = each((120, true), (121, false))
  var trial = rolling_back([:anvil, :flask], 0.27, speed)
  throw_to(edit trial, 0, :far)
  if each(none, Side.near, Side.far) is some(side) { throw_to(edit trial, 1, side) }
  expect advice_at_peg(edit trial).starts_with("That throw kicked him") == is_blamed
}

test "a kick is blamed for just half a second, and after that the advice blames no missing weight" {
  var lasted = Set<Int>()
  for spot in 0..100 {
    var trial = rolling_back([:anvil], 0.3 + 0.0003 * F64(spot), 100)
    throw_to(edit trial, 0, :far)
    advised = advice_at_peg(edit trial)
    lasted.add(trial.tick)
    expect advised.starts_with(
      if trial.tick <= 90 {
        "That throw kicked him"
      } else {
        "Too little weight stayed ahead of him."
      }
    )
  }

  expect lasted.has(90) and lasted.has(91)
}

test "weight that did go behind him is blamed" {
  trial = replay(:one_magnet, [at(1.5, 0, 760, 470), at(17.5, 0, 190, 440)])
  expect trial.pieces[0].place is :basket(:near)
  expect note(1, trial) == went_over and is_about(trial, 29.9)
  expect advice(trial) == "Too much weight went behind him too soon. Let him roll further first."
}

test "weight that hangs on the rope behind him is blamed too" {
  trial = replay(:one_magnet, [at(1.5, 0, 760, 470), at(17.5, 0, 300, 470)])
  expect trial.pieces[0].place is :rope(_)
  expect note(1, trial) == went_over and is_about(trial, 31.0)
  expect advice(trial) == "Too much weight went behind him too soon. Let him roll further first."
}

// What someone who watched every tick of a trial saw. `kicks` has the tick of each throw that
// kicked him backward, and his speed just before in centimeters a second, negative if rolling back.
data Witness { trial: Trial, kicks: List<(Int, F64)> = [], saw_weight_behind: Bool = false }

fn Witness.throw(edit self, index: Int, target: Vector) {
  before = @trial.unicycle.speed
  @trial.throw(index, target)
  if @trial.unicycle.speed < before { @kicks.push((@trial.tick, (2.0 * before).round())) }
}

fn Witness.watch(edit self, ticks: Int) {
  for _ in 0..ticks {
    if @trial.outcome is not none { return }
    @trial.step()
    for piece in @trial.pieces {
      is_hung_behind = piece.place is :rope(spot) and F64(spot) < 1000.0 * @trial.unicycle.along
      if is_hung_behind or piece.place is :basket(:near) { @saw_weight_behind = true }
    }
  }
}

fn Witness.check_advice(self) {
  (advised, is_over_peg) = (advice(@trial), @trial.outcome is some(:rolled_back))
  saw_kick = @kicks.any(((tick, speed)) => @trial.tick - tick <= 90 and speed >= -120.0)
  expect (advised == kicked_over) == (is_over_peg and saw_kick)
  if is_over_peg and advised.contains("behind him") { expect @saw_weight_behind }

  // Nor is it overlooked.
  if @saw_weight_behind { expect not advised.starts_with("Too little weight") }
}

test "whenever he goes over the peg, the advice blames only what a witness saw" {
  set_time_limit(5m)
  setup = each(Crossing.all).setup()

  // One piece is kept back, and the rest go ahead, or else the last of them goes behind.
  for kept in 0..setup.pieces.size {
    for is_braked in [false, true] {
      var opening = Witness { trial: Trial(setup) }
      others = List
        .filled_by(setup.pieces.size, index => index)
        .filter(index => index != kept and opening.trial.can_throw(index))
      for index in others {
        opening.watch(180)
        is_last = index == others[others.size - 1]
        opening.throw(
          index,
          opening.trial.rig.balloon(if is_braked and is_last { :near } else { :far }).rim,
        )
      }

      // The last throw is tried at each tenth of a second, and is followed for two.
      for _ in 0..120 {
        opening.watch(18)
        if not opening.trial.can_throw(kept) or opening.trial.unicycle.along > 0.45 { continue }
        var witness = copy opening
        witness.throw(kept, Vector(1075.0, 430.0))
        witness.watch(360)
        witness.check_advice()
      }
    }
  }
}

test "when he's braked too soon, the advice blames only what a witness saw" {
  set_time_limit(5m)
  crossing = each(Crossing.all)

  // After the worked example's first throw, whatever he holds goes behind him, a piece a second.
  first = solution(crossing)[0]
  var opening = Witness { trial: Trial(crossing.setup()) }
  opening.watch(first.tick)
  opening.throw(first.index, first.target)
  for _ in 0..20 {
    opening.watch(180)
    var witness = copy opening
    for _ in 0..30 {
      held = witness.trial.pieces.find_where(piece => piece.place is :held)
      if held is some(index) { witness.throw(index, witness.trial.rig.balloon(:near).rim) }
      witness.watch(180)
    }

    witness.check_advice()
  }
}
