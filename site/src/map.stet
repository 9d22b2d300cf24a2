// The map is a stack of canvases, so that each is only painted as often as it changes.
import browser
import ./bends { BendName }
import ./book
import ./drawing/action { Frame }
import ./drawing/course { map_width }
import ./drawing/felt { Pen }
import ./drawing/land
import ./drawing/markers { Markers }
import ./drawing/point { Point }
import ./drawing/sheet
import ./drawing/water
import ./margin
import ./playback
import ./presses
import ./rules/calendar
import ./rules/picture
import ./rules/river { Bend, Step }

var hovered: Step? = none

live month = calendar.month_at(playback.now)

live pictured = picture.of(book.page, playback.is_too_fast)

live frame = Frame {
  ride: @pictured.ride,
  beat: book.page.beat(),
  now: playback.now,
  seconds: playback.seconds,
  is_blur: @pictured.is_blur,
  guests: @pictured.guests,
}

live marked = Markers {
  ridden: @pictured.flag,
  waiting: playback.next_flag,
  hovered: if playback.next_tide is none { none } else { @hovered },
  recalled: margin.picked?.distance,
  is_home: @pictured.is_over and @pictured.ride.ending == :home,
  outcry: action.bubble_of(@frame),
}

fn step_under(event: PointerEvent) -> Step? {
  zoom = map_width / event.width
  course.step_under(Point(event.x * zoom, event.y * zoom))
}

fn keep_layer<T: Equal + Copy + Owned>(
  canvas: HTMLCanvasElement,
  subject: fn() -> T,
  draw: fn(Pen, T),
) {
  await sheet.keep_painted(canvas, subject, (pen, shown, width, _) => {
    pen.scale(width / map_width, width / map_width)
    draw(pen, shown)
  })
}

// The map stays where a finger has put it for a while.
action hold_still() {
  restart if running

  await sleep(5s)
}

// Where `follow_her` last scrolled the map to.
var scrolled_to: F64? = none

// This is for a leap in time, which may leave her on the very spot where she was.
pub fn find_her_again() { @scrolled_to = none }

// On a narrow screen the map scrolls sideways, and keeps her in view. It only goes to each place
// once, so that it can be scrolled away while she stands still.
fn follow_her(window_on_map: HTMLElement) {
  loop {
    _ = await Window.next_frame()
    is_peeking = window_on_map.query_selector("[aria-expanded=true]") is not none
    if hold_still.running or is_peeking { continue }

    middle = action.focus_of(@frame).x / map_width * F64(window_on_map.scroll_width)
    left = middle - F64(window_on_map.client_width) / 2.0
    if @scrolled_to == left { continue }
    window_on_map.scroll_left = left
    @scrolled_to = left
  }
}

pub view RiverMap() {
  <div
    class="map-window"
    on.pointerdown={hold_still()}
    on.wheel={hold_still()}
    on.mount={await follow_her(element)}
  >
    <div class="map">
      <canvas
        id="land"
        aria-hidden="true"
        on.mount={await keep_layer(element, () => @month, land.draw)}
      ></canvas>
      <canvas
        id="water"
        class.aiming={@marked.hovered is not none}
        on.pointermove={@hovered = step_under(event)}
        on.pointerleave={@hovered = none}
        on.click={
          if not presses.repeats_a_button_press and step_under(event) is some(step) {
            book.plant_flag(step)
          }
        }
        role="presentation"
        on.mount={await keep_layer(element, () => @pictured.river_time, water.draw)}
      ></canvas>
      for bend in Bend.all { <BendName bend={bend}/> }
      <canvas
        id="action"
        role="img"
        aria-label="A felt-tip river winds 20 km from the sea to the surfer's garden"
        on.mount={await keep_layer(element, () => @frame, action.draw)}
      ></canvas>
      <canvas
        id="markers"
        aria-hidden="true"
        on.mount={await keep_layer(element, () => @marked, markers.draw)}
      ></canvas>
    </div>
  </div>
}
