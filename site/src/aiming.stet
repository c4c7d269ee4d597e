// Aiming and throwing, with a pointer or with keys. A throw is made on letting go.
// presses.stet decides which presses get here.
import ./game
import ./rules/forecast { Forecast, forecast }
import ./rules/sheet
import ./rules/vector { Vector }

// An arrow key moves the aim this far at once, and then at this many units a second.
const nudge = 6.0
const steering_speed = 520.0

// What the player is holding down, to wind up a throw.
type Grip = pointer(id: Int) | space

var target: Vector? = none
var grip: Grip? = none

// How many seconds each arrow key has been down.
var arrows = Map<Text, F64>()

pub live crosshair = if game.is_example { game.cue?.target } else { @target }
pub live arc = foresee()
pub live is_aiming = game.chosen is not none and (@grip is not none or @arrows.size > 0)

fn foresee() -> Forecast? { forecast(game.trial, try game.chosen, try @crosshair) }

fn aim_at(point: Vector) {
  @target = Vector(point.x.clamp(0.0, sheet.width), point.y.clamp(0.0, sheet.height))
}

pub fn cancel() {
  @grip = none
  @arrows = Map()
}

pub fn press(event: PointerEvent) {
  if event.button != 0 or @grip is not none { return }
  @grip = Grip.pointer(event.id)
  move(event)
}

pub fn move(event: PointerEvent) {
  if @grip is some(:pointer(id)) and id != event.id { return }
  aim_at(Vector(event.x, event.y) * (sheet.width / event.width))
}

// Letting go off the sheet calls the throw off.
pub fn release(event: PointerEvent) {
  if @grip != Grip.pointer(event.id) { return }
  if 0.0 <= event.x <= event.width and 0.0 <= event.y <= event.height { let_fly() }
  @grip = none
}

// The pointer has gone from the sheet, or the browser has taken it over.
pub fn lose(event: PointerEvent) {
  if @grip == Grip.pointer(event.id) { @grip = none }
  if @grip is none { @target = none }
}

fn let_fly() {
  if @target is some(point) { game.throw_at(point) }
}

table direction(key: Str) -> Vector? {
  "ArrowLeft"  => Vector(-1.0, 0.0)
  "ArrowRight" => Vector(1.0, 0.0)
  "ArrowUp"    => Vector(0.0, -1.0)
  "ArrowDown"  => Vector(0.0, 1.0)
  else         => none
}

// Keys start their aim at the far basket.
fn shift_aim(by: Vector) { aim_at((@target else game.trial.rig.balloon(:far).rim) + by) }

pub fn key_down(event: KeyEvent, may_throw: Bool) {
  if event.key == "Escape" { return cancel() }
  if event.ctrl or event.alt or event.meta { return }
  if direction(event.key) is some(way) {
    event.prevent_default()
    if @arrows.has(event.key) { return }
    @arrows[event.key] = 0.0
    shift_aim(way * nudge)
  } else if event.key == " " {
    event.prevent_default()
    if event.repeat or @grip is not none or not may_throw { return }
    @grip = Grip.space
    shift_aim(Vector {})
  }
}

pub fn key_up(event: KeyEvent) {
  _ = @arrows.swap_remove(event.key)
  if event.key == " " and @grip == Grip.space {
    let_fly()
    @grip = none
  }
}

// A held key gathers speed, so that a tap is precise and crossing the sheet is quick.
pub fn steer(seconds: F64) {
  for key in @arrows.keys() {
    way = direction(key) else continue
    held = (@arrows.get(key) else 0.0) + seconds
    @arrows[key] = held
    shift_aim(way * (steering_speed * min(3.0 * held, 1.5) * seconds))
  }
}
