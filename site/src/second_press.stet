// A click or a tap that opens a room or closes a dialog leaves something else under the pointer, so
// a second one in that spot is ignored. Stet drops some double clicks by itself, but none that land
// on the playroom.
import browser

// A second press begins within this many milliseconds and pixels of the first one's end.
const longest_gap = 500.0
const farthest_drift = 24.0

var latest_start: PointerEvent? = none

// This is none if a key has been pressed since.
var latest_end: PointerEvent? = none
var first: PointerEvent? = none

// Call this when a press has opened a room or closed a dialog, which makes it a first press.
pub fn start_waiting() { @first = @latest_end }

// Whether the latest press is a second one. A room can take longer than the gap to open, so this
// goes by when the presses were made, and not by when they're heard.
pub fn is_second_press() -> Bool {
  (some(end), some(start)) = (@first, @latest_start) else return false
  start.time_stamp - end.time_stamp < longest_gap
    and (start.client_x - end.client_x).hypot(start.client_y - end.client_y) <= farthest_drift
}

pub fn press(event: PointerEvent) {
  @latest_start = event
  if not is_second_press() { @first = none }
}

pub fn lift(event: PointerEvent) { @latest_end = event }

// These hear an event before anything in the page does, so no button needs a test of its own.
pub fn watch(page: HTMLElement) {
  page.on_keydown(_ => @latest_end = none, capture: true)
  page.on_click(stop_if_second, capture: true)

  // This keeps the focus where it is, and selects no text.
  page.on_mousedown(down => if is_second_press() { down.prevent_default() }, capture: true)
}

fn stop_if_second(click: browser.PointerEvent) {
  is_by_pointer = click.detail > 0
  if is_by_pointer and is_second_press() { click.stop_propagation() }
}
