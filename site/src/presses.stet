// Whether a press plants a flag. It's all decided here, and the page, the map and the slider only
// pass their events on. A flag can't be taken away, so two kinds of press must never plant one:
// - The second half of a double tap or click on a button. The button can go or move as it's
//   pressed, and leave the river or the slider in its place.
// - A finger that lands on the slider to scroll the page, or to stop it.
import browser
import ./rules/river { Step }

// In milliseconds, from letting go of the button.
const longest_gap = 500.0

// A press within this many pixels is on the same spot, since no finger comes down exactly twice.
const same_spot = 30.0

// A finger that has gone this many pixels sideways is past where a browser would begin to scroll.
const plain_slide = 20.0

data Release { x: F64, y: F64, time: F64 }

var on_button: Release? = none

// Whether the latest press came just after one on a button, and on the same spot. It's set by the
// pointerdown, which comes before the touchstart, the mousedown or the click that asks.
pub var repeats_a_button_press = false

// The page calls these two for every pointerdown and pointerup, wherever it is.
pub fn note_press(event: PointerEvent) {
  @repeats_a_button_press = @on_button is some(first)
    and event.time_stamp - first.time <= longest_gap
    and (event.client_x - first.x).hypot(event.client_y - first.y) <= same_spot
}

pub fn note_release(event: PointerEvent) {
  if browser.event_of(event.handle)?.target?.as<Element>()?.closest("button") is none { return }
  @on_button = Release { x: event.client_x, y: event.client_y, time: event.time_stamp }
}

// What has hold of the slider. The river needs nothing like it, since a scroll gives no click. But
// a browser moves the knob as soon as a finger lands, before anyone can tell what it has come for.
// Chromium sends these events, in this order, where `input` is the knob moving:
//
//   a key       input
//   the mouse   pointerdown, mousedown, input, pointerup
//   a tap       pointerdown, touchstart, input, pointerup, touchend
//   a slide     pointerdown, touchstart, input, pointermove, input, …, pointerup, touchend
//   a scroll    pointerdown, touchstart, input, pointermove, pointercancel, touchend
//
// A finger that lands during a scroll has no pointerdown, or has a touchstart that can't be
// canceled. If a busy page only puts the slider under a tap afterward, it gets just a mousedown.
pub type Grip =
  // No finger is on it. The keys and the mouse plant at once.
  | free
  // A finger has landed at `x` and `y`. `step` is what it will plant if it taps or slides.
  | undecided(x: F64, y: F64, step: Step?)
  // The finger has gone plainly sideways, and takes the flag with it.
  | sliding
  // The finger plants nothing, wherever the knob goes.
  | ignored

// Each of these methods hears one event. Those that give a step say where to plant the flag.

pub fn Grip.pointer_down(edit self, event: PointerEvent) {
  self = if event.touch or event.pen {
    :undecided(event.client_x, event.client_y, none)
  } else {
    :free
  }
}

// A finger is only listened to if it has just had its pointerdown on a page that's still.
pub fn Grip.touch_start(edit self, event: TouchEvent) {
  is_page_still = self is :undecided(_, _, _) and event.cancelable
  if not is_page_still or presses.repeats_a_button_press { self = :ignored }
}

pub fn Grip.knob_moved(edit self, step: Step) -> Step? {
  match self {
    :free | :sliding => return step
    :undecided(x, y, _) => self = :undecided(x, y, step)
    :ignored => {}
  }

  none
}

pub fn Grip.pointer_move(edit self, event: PointerEvent) -> Step? {
  :undecided(x, y, step) = self else return none
  (across, down) = ((event.client_x - x).abs(), (event.client_y - y).abs())
  if not (across >= plain_slide and across > 2.0 * down) { return none }
  self = :sliding
  step
}

pub fn Grip.pointer_up(edit self) -> Step? {
  tapped = if self is :undecided(_, _, step) { step } else { none }
  self = :free
  tapped
}

// The browser has taken the finger for a scroll.
pub fn Grip.pointer_cancel(edit self) { self = :ignored }

pub fn Grip.touch_end(edit self, event: TouchEvent) {
  if event.target_touches.is_empty() { self = :free }
}

// A mousedown that's prevented doesn't move the knob.
pub fn mouse_down_on_slider(event: PointerEvent) {
  if @repeats_a_button_press { event.prevent_default() }
}
