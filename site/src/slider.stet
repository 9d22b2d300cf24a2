// The slider that plants the next bore's flag. presses.stet decides which presses do, and gives the
// order in which these events come.
import browser
import ./book
import ./playback
import ./presses { Grip }
import ./rules/river { Step, distance_text, home }

// The key of the slider that's drawn.
var serial = 0

// A browser goes on dragging a knob for as long as its slider is there, so this draws a new one.
pub fn drop_the_slide() { @serial += 1 }

pub view Slider() { <Track key={@serial}/> }

fn plant(step: Step?) {
  if step is some(chosen) { book.plant_flag(chosen) }
}

view Track() {
  var grip = Grip.free

  // It's the slip that listens, since a browser counts a near miss as a touch on the slider.
  fn watch_fingers(slider: HTMLElement) {
    slip = slider.closest(".slip") else panic("the slider is on the slip")
    slip.on_touchstart(event => @grip.touch_start(event), passive: false)
    slip.on_touchend(event => @grip.touch_end(event))
    slip.on_touchcancel(event => @grip.touch_end(event))
  }

  <input
    type="range"
    aria-label="Flag"
    aria-valuetext={playback.next_flag.map(step => distance_text(step)) else "not planted"}
    min="0"
    max={home}
    value={Int(playback.next_flag else 0)}
    // The browser takes a finger that goes up or down, and leaves one that goes sideways.
    style.touch-action="pan-y pinch-zoom"
    on.pointerdown={@grip.pointer_down(event)}
    on.mousedown={presses.mouse_down_on_slider(event)}
    on.input={if Step.of(value) is some(step) { plant(@grip.knob_moved(step)) }}
    on.pointermove={plant(@grip.pointer_move(event))}
    on.pointerup={plant(@grip.pointer_up())}
    on.pointercancel={@grip.pointer_cancel()}
    on.mount={watch_fingers(element)}
  />
}
