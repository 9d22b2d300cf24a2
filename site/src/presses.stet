// A button can go or move as it's pressed, and leave the river or the slider under the second half
// of a double tap or click. This tells those from the presses that are meant to plant a flag.
import browser

// In milliseconds, from letting go of the button.
const longest_gap = 500.0

// A press within this many pixels is on the same spot, since no finger comes down exactly twice.
const same_spot = 30.0

data Release { x: F64, y: F64, time: F64 }

var on_button: Release? = none

// Whether the latest press of a pointer was a second one, where a button had just been pressed.
pub var is_second = false

pub fn note_press(event: PointerEvent) {
  @is_second = @on_button is some(first)
    and event.time_stamp - first.time <= longest_gap
    and (event.client_x - first.x).hypot(event.client_y - first.y) <= same_spot
}

pub fn note_release(event: PointerEvent) {
  if browser.event_of(event.handle)?.target?.as<Element>()?.closest("button") is none { return }
  @on_button = Release { x: event.client_x, y: event.client_y, time: event.time_stamp }
}
