// Who gets a press. Every press begins here, and goes on to whatever it's on: aiming.stet for the
// sheet, or else a button. A key outside Help may also be a shortcut. These are the exceptions.
//
// - A second press never throws, and never works what has taken its button's place.
// - A key that's still down from the trial doesn't answer the result.
// - While the sheet is in play, a click or a tap anywhere leaves the keys on the sheet.
// - A press on the dimmed Skip does nothing at all.
import browser
import widgets/dialog
import ./aiming
import ./commands
import ./game
import ./rules/vector { Vector }

// A second press begins within this many milliseconds of the press that worked a button. That goes
// by the events' own times, since a busy page may hear of them much later. A page test's clock only
// sets those for a view's handlers, so listeners on the window can't do the judging.
const second_press_gap = 500.0

// How far a finger may land from where it last did, in pixels, and still mean the same place.
const fingertip = 16.0

// A player may choose a tag and throw as quickly as they like.
const guarded_buttons = "button:not(.tray button)"

type Source = key(Text) | pointer

// A press is judged once, as it begins, and that stands until its source makes another. A button
// that the player has gone to with Tab hasn't taken anything's place, so it takes even a second
// press. The sheet doesn't, since a throw can't be taken back.
table Standing     | may_throw: Bool | may_work_button: Bool {
  first            | true            | true
  second           | false           | false
  second_after_tab | false           | true
}

// Only the pointer has a `point`, which is in the window's pixels.
data Input { source: Source, time: F64, point: Vector? = none }
data WorkedButton { button: Element, place: DOMRect, input: Input, is_tabbed_past: Bool = false }

// The next click comes from this.
var latest_input: Input? = none
var recent: List<WorkedButton> = []
var standings = Map<Source, Standing>()

// Help and the result each take the keys while they show.
live is_sheet_in_play = not commands.is_help_open and game.shown_report is none

pub fn key_down(event: KeyEvent) {
  judge_key(event)
  if is_on(event.handle, "#scene") { aiming.key_down(event, standing(:key(event.key)).may_throw) }

  // The result takes the focus as it appears, so a held key's repeats would press its button.
  if event.repeat and event.key is " " | "Enter" and is_on(event.handle, ".verdict") {
    event.prevent_default()
  }

  commands.press(event)
}

// Enter works a button as it goes down, and Space as it comes up.
pub fn key_up(event: KeyEvent) {
  @latest_input = Input { source: :key(event.key), time: event.time_stamp }
}

// The sheet reports this itself, since an event's `x` and `y` are from the element that heard it.
pub fn pointer_down_on_sheet(event: PointerEvent) {
  judge_pointer(event)
  if standing(:pointer).may_throw { aiming.press(event) }
}

pub fn pointer_down(event: PointerEvent) {
  if not is_on(event.handle, "#scene") { judge_pointer(event) }
}

pub fn pointer_up(event: PointerEvent) {
  @latest_input = Input { source: :pointer, time: event.time_stamp, point: point_of(event) }
}

// The page doesn't hear a press begin in a dialog, so any dialog has to be one of these.
pub view Dialog(label: Str, on.close, children: view()) {
  <dialog.Dialog
    aria-label={label}
    on.close={on.close()}
    on.keydown={judge_key(event)}
    on.pointerdown={judge_pointer(event)}
  >
    children()
  </dialog.Dialog>
}

// Skip is dimmed by its own press, and another then falls through to this, which leaves the focus
// where it is. It needs a handler of its own, or a browser would give a tap to the next button.
pub view SkipPlace(children: view()) {
  <span class="skip" on.mousedown.prevent={}>children()</span>
}

// These listeners go ahead of any button's own, while it's still in its place.
pub fn watch_clicks() {
  window.on_mousedown(event => mouse_down(event), capture: true)
  window.on_click(event => click(event), capture: true)
}

// A click or a tap moves the focus on this event, unless its default is prevented.
fn mouse_down(event: MouseEvent) {
  if not standing(:pointer).may_work_button { drop(event) }
  return_keys_to_sheet()
  if @is_sheet_in_play and not is_within(event, "#scene") {
    event.prevent_default()

    // Turning to something else calls off a throw that's being wound up.
    aiming.cancel()
  }
}

fn click(event: MouseEvent) {
  is_by_pointer = event.detail > 0
  if is_by_pointer and not standing(:pointer).may_work_button { return drop(event) }
  button = event.target_element?.closest(guarded_buttons) else return
  input = @latest_input else return
  @recent.retain(worked => worked.is_fresh_at(input.time))
  @recent.push(WorkedButton { button, place: button.get_bounding_client_rect(), input })
}

// Only the sheet takes the arrows and Space, so a control that's done gives it the focus back.
pub fn return_keys_to_sheet() {
  if @is_sheet_in_play { Window.focus("scene") }
}

fn standing(source: Source) -> Standing { @standings.get(source) else Standing.first }

fn judge_key(press: KeyEvent) {
  source = Source.key(press.key)
  @latest_input = Input { source, time: press.time_stamp }
  if press.key == "Tab" {
    for edit worked in @recent { worked.is_tabbed_past = true }
  }

  if not press.repeat {
    earlier = displaced_buttons(press.handle, press.time_stamp)
      .filter(worked => worked.input.source == source)
    @standings[source] = if earlier.is_empty() {
      :first
    } else if earlier.all(worked => worked.is_tabbed_past) {
      :second_after_tab
    } else {
      :second
    }
  }

  if not standing(source).may_work_button { press.prevent_default() }
}

fn judge_pointer(press: PointerEvent) {
  is_second =
    displaced_buttons(press.handle, press.time_stamp).any(worked => worked.was_at(point_of(press)))
  @standings[Source.pointer] = if is_second { :second } else { :first }
}

// The buttons that have only just been worked, apart from one that this press is on again.
fn displaced_buttons(press: EventHandle, time: F64) -> List<WorkedButton> {
  target = browser.event_of(press)?.target_element
  @recent.filter(worked => worked.is_fresh_at(time) and not worked.button.contains(target))
}

fn WorkedButton.is_fresh_at(self, time: F64) -> Bool { time - @input.time <= second_press_gap }

fn WorkedButton.was_at(self, point: Vector) -> Bool {
  if encloses(@place, point) { return true }

  // A browser lets a finger work a button that it only came near.
  @input.point is some(touched)
    and not encloses(@place, touched)
    and touched.distance_to(point) <= fingertip
}

fn encloses(area: DOMRect, point: Vector) -> Bool {
  area.left <= point.x <= area.right and area.top <= point.y <= area.bottom
}

fn point_of(event: PointerEvent) -> Vector { Vector(event.client_x, event.client_y) }

fn is_on(press: EventHandle, selector: Str) -> Bool {
  browser.event_of(press) is some(event) and is_within(event, selector)
}

fn is_within(event: Event, selector: Str) -> Bool {
  event.target_element?.closest(selector) is not none
}

fn drop(event: Event) {
  event.prevent_default()
  event.stop_propagation()
}
