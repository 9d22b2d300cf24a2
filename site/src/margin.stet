// The margin of the page, with her latest thought about it and a key to its colors.
import browser
import ./book
import ./drawing/fringe { Fringe }
import ./drawing/sheet
import ./playback
import ./rules/insights
import ./rules/remarks
import ./rules/rides { Ending }
import ./rules/tides

// The position of the stroke that's being looked at.
var cursor: Int? = none

pub live picked = if @cursor is some(position) { book.page.finished().get(position) } else { none }

// The cursor never waits on an empty slot, where it would pick a ride that's still to come.
tested claim (@cursor is none) == (@picked is none)

pub live insight = insights.after(tides.first_of(playback.year) + playback.ride_count)

pub fn let_go() { @cursor = none }

task start_afresh {
  restart on playback.year, playback.ride_count == 0

  let_go()
}

fn fitted_to(width: F64, height: F64) -> Fringe {
  Fringe { year: playback.year, ride_count: playback.ride_count, width, height }
}

fn keep_painted(canvas: HTMLCanvasElement) {
  await sheet.keep_painted(
    canvas,
    () => (playback.year, playback.ride_count, @picked),
    (pen, _, width, height) => {
      fitted = fitted_to(width, height)
      fitted.draw(pen, book.page.finished(), playback.outcomes, @insight)
      if @picked is some(ride) { fitted.point_out(pen, ride) }
    },
  )
}

fn pick(event: PointerEvent) {
  @cursor = fitted_to(event.width, event.height).stroke_at(event.x)
}

fn move_cursor(strokes: Int) {
  if playback.ride_count == 0 { return }
  @cursor = ((@cursor else playback.ride_count) + strokes).clamp(0, playback.ride_count - 1)
}

pub view Margin() {
  <section class="margin" aria-label="The margin">
    <p id="thought" class.eureka={@insight == :moon} role="status">{@insight.thought}</p>
    <ul class="key">
      for ending in Ending.all {
        <li style.border-color={fringe.marker(ending)}>
          "{book.page.finished().count(ride => ride.ending == ending)} {ending.label}"
        </li>
      }
    </ul>
    <div class="fringe">
      <canvas
        id="fringe"
        role="slider"
        aria-valuemin="0"
        aria-valuemax={playback.ride_count}
        aria-valuenow={@cursor.map(position => position + 1) else 0}
        aria-valuetext={@picked.map(ride => remarks.summary(ride)) else "no ride picked"}
        aria-label="A fringe of {playback.ride_count.with_noun("stroke", "strokes")}. The arrow keys look back."
        tabindex="0"
        // A finger that moves is scrolling. One that taps gives the focus, so a blur lets go.
        on.pointermove={if not event.touch { pick(event) }}
        on.click={pick(event)}
        on.pointerleave={if not event.touch { let_go() }}
        on.blur={let_go()}
        on.keydown.left={move_cursor(-1)}
        on.keydown.right={move_cursor(1)}
        on.mount={await keep_painted(element)}
      ></canvas>
    </div>
  </section>
}
