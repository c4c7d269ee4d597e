// Tells the second half of a double press, which mustn't throw, or press whatever has taken the
// button's place. The whole page reports its presses here, so no button needs code of its own.
import browser
import ./rules/vector { Vector }

// A second press begins within this many milliseconds of the press that worked a button. That goes
// by the events' own times, since a busy page may hear of them much later.
const second_press_gap = 500.0

// How far a finger may land from where it last did, in pixels, and still mean the same place.
const fingertip = 16.0

// A player may choose a tag and throw as quickly as they like.
const guarded_buttons = "button:not(.tray button)"

type Means = key(Text) | pointer(Vector)
data Input { means: Means, time: F64 }
data WorkedButton { button: Element, place: DOMRect, input: Input, is_tabbed_past: Bool = false }

// The next click comes from this.
var latest_input: Input? = none
var recent: List<WorkedButton> = []

// These have made a second press, and are ignored until they make another.
var ignored_keys = Set<Text>()
var is_pointer_ignored = false

pub fn is_second_by_key(press: KeyEvent) -> Bool { not displaced_by_key(press).is_empty() }

pub fn is_second_by_pointer(press: PointerEvent) -> Bool {
  displaced_buttons(press.handle, press.time_stamp).any(worked => worked.was_at(point_of(press)))
}

fn displaced_by_key(press: KeyEvent) -> List<WorkedButton> {
  displaced_buttons(press.handle, press.time_stamp)
    .filter(worked => worked.input.means == Means.key(press.key))
}

// The buttons that have only just been worked, apart from one that this press is on again.
fn displaced_buttons(press: EventHandle, time: F64) -> List<WorkedButton> {
  target = browser.event_of(press)?.target_element
  @recent.filter(worked => worked.is_fresh_at(time) and not worked.button.contains(target))
}

fn WorkedButton.is_fresh_at(self, time: F64) -> Bool { time - @input.time <= second_press_gap }

fn WorkedButton.was_at(self, point: Vector) -> Bool {
  if encloses(@place, point) { return true }

  // A browser lets a finger work a button that it only came near.
  @input.means is :pointer(touched)
    and not encloses(@place, touched)
    and touched.distance_to(point) <= fingertip
}

fn encloses(area: DOMRect, point: Vector) -> Bool {
  area.left <= point.x <= area.right and area.top <= point.y <= area.bottom
}

fn point_of(event: PointerEvent) -> Vector { Vector(event.client_x, event.client_y) }

// Enter works a button as it goes down, and Space as it comes up.
pub fn key_down(event: KeyEvent) {
  @latest_input = Input { means: :key(event.key), time: event.time_stamp }

  // A button that the player has gone to with Tab hasn't taken anything's place.
  if event.key == "Tab" {
    for edit worked in @recent { worked.is_tabbed_past = true }
  }

  if not event.repeat {
    _ = @ignored_keys.swap_remove(event.key)
    if displaced_by_key(event).any(worked => not worked.is_tabbed_past) {
      @ignored_keys.add(event.key)
    }
  }

  if @ignored_keys.has(event.key) { event.prevent_default() }
}

pub fn key_up(event: KeyEvent) {
  @latest_input = Input { means: :key(event.key), time: event.time_stamp }
}

pub fn pointer_down(event: PointerEvent) { @is_pointer_ignored = is_second_by_pointer(event) }

pub fn pointer_up(event: PointerEvent) {
  @latest_input = Input { means: :pointer(point_of(event)), time: event.time_stamp }
}

// These listeners go ahead of any button's own, while it's still in its place.
pub fn watch_clicks() {
  window.on_mousedown(event => if @is_pointer_ignored { drop(event) }, capture: true)
  window.on_click(event => click(event), capture: true)
}

fn click(event: MouseEvent) {
  is_by_pointer = event.detail > 0
  if is_by_pointer and @is_pointer_ignored { return drop(event) }
  button = event.target_element?.closest(guarded_buttons) else return
  input = @latest_input else return
  @recent.retain(worked => worked.is_fresh_at(input.time))
  @recent.push(WorkedButton { button, place: button.get_bounding_client_rect(), input })
}

fn drop(event: Event) {
  event.prevent_default()
  event.stop_propagation()
}
