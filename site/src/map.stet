// The map is a stack of canvases, so that each is only painted as often as it changes.
import browser
import ./drawing/action { Frame }
import ./drawing/course { map_width }
import ./drawing/felt { Pen }
import ./drawing/land
import ./drawing/sheet
import ./drawing/water
import ./playback
import ./rules/calendar
import ./rules/tides

live tide_time = tides.time_of(playback.ride.tide)
live month = calendar.month_at(playback.now)

live frame = Frame {
  ride: playback.ride,
  beat: playback.page.beat(),
  now: playback.now,
  seconds: playback.seconds,
  is_blur: playback.is_blur,
}

fn keep_layer<T: Equal + Copy + Owned>(
  canvas: HTMLCanvasElement,
  subject: fn() -> T,
  draw: fn(Pen, T),
) {
  await sheet.keep_painted(canvas, subject, (pen, shown, width, _) => {
    pen.scale(width / map_width, width / map_width)
    draw(pen, shown)
  })
}

pub view RiverMap() {
  <div class="map-window">
    <div class="map">
      <canvas
        id="land"
        aria-hidden="true"
        on.mount={await keep_layer(element, () => @month, land.draw)}
      ></canvas>
      <canvas
        id="water"
        aria-hidden="true"
        on.mount={await keep_layer(element, () => @tide_time, water.draw)}
      ></canvas>
      <canvas
        id="action"
        role="img"
        aria-label="A felt-tip river winds 20 km from the sea to the surfer's garden"
        on.mount={await keep_layer(element, () => @frame, action.draw)}
      ></canvas>
    </div>
  </div>
}
