// The slider that plants the next bore's flag. A browser moves its knob as soon as a finger lands,
// before anyone can tell whether that finger has come to slide it or to scroll the page.
import browser
import ./book
import ./playback
import ./presses
import ./rules/river { Step, distance_text, home }

// A finger that has gone this many pixels sideways is past where a browser would begin to scroll.
const plain_slide = 20.0

// A press that's `undecided` has where it landed, and the step that it would plant.
type Press = planting | undecided(x: F64, y: F64, step: Step?) | ignored

// The key of the slider that's drawn.
var serial = 0

// A browser goes on dragging a knob for as long as its slider is there, so this draws a new one.
pub fn drop_the_slide() { @serial += 1 }

pub view Slider() { <Track key={@serial}/> }

view Track() {
  // The keys and the mouse always plant, so that's how it rests.
  var press = Press.planting

  fn begin(event: PointerEvent) {
    @press = if event.touch or event.pen {
      :undecided(event.client_x, event.client_y, none)
    } else {
      :planting
    }
  }

  fn follow(event: PointerEvent) {
    :undecided(x, y, _) = @press else return
    (across, down) = ((event.client_x - x).abs(), (event.client_y - y).abs())
    if across >= plain_slide and across > 2.0 * down { go_ahead() }
  }

  fn go_ahead() {
    if @press is :undecided(_, _, some(step)) { book.plant_flag(step) }
    @press = :planting
  }

  fn slide_to(step: Step) {
    match @press {
      :planting => book.plant_flag(step)
      :undecided(x, y, _) => @press = :undecided(x, y, step)
      :ignored => {}
    }
  }

  // It's the slip that listens, since a browser counts a near miss as a touch on the slider.
  fn watch_fingers(slider: HTMLElement) {
    slip = slider.closest(".slip") else panic("the slider is on the slip")
    slip.on_touchstart(event => land(event), passive: false)
    slip.on_touchend(event => let_go(event))
    slip.on_touchcancel(event => let_go(event))
  }

  fn land(event: TouchEvent) {
    // On a page that's already scrolling, a finger has no pointerdown, or else can't be canceled.
    is_scrolling = @press is :planting or not event.cancelable
    if is_scrolling or presses.is_second { @press = :ignored }
  }

  fn let_go(event: TouchEvent) {
    if event.target_touches.is_empty() { @press = :planting }
  }

  <input
    type="range"
    aria-label="Flag"
    aria-valuetext={playback.next_flag.map(step => distance_text(step)) else "not planted"}
    min="0"
    max={home}
    value={Int(playback.next_flag else 0)}
    on.input={if Step.of(value) is some(step) { slide_to(step) }}
    on.pointerdown={begin(event)}
    on.pointermove={follow(event)}
    on.pointerup={go_ahead()}
    on.pointercancel={@press = :ignored}
    // This stops a second tap too, if the page was still busy when the finger landed.
    on.mousedown={if presses.is_second { event.prevent_default() }}
    on.mount={watch_fingers(element)}
  />
}
