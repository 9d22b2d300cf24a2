// The margin of the page, with her latest thought about it and a key to its colors.
import browser
import ./drawing/fringe { Fringe }
import ./drawing/sheet
import ./playback
import ./rules/insights
import ./rules/rides { Ending }
import ./rules/tides

live insight = insights.after(tides.first_of(playback.year) + playback.ride_count)

fn fitted_to(width: F64, height: F64) -> Fringe {
  Fringe { year: playback.year, ride_count: playback.ride_count, width, height }
}

fn keep_painted(canvas: HTMLCanvasElement) {
  await sheet.keep_painted(
    canvas,
    () => (playback.year, playback.ride_count),
    (pen, _, width, height) => {
      fitted_to(width, height).draw(pen, playback.page.finished(), @insight)
    },
  )
}

pub view Margin() {
  <section class="margin" aria-label="The margin">
    <p id="thought" class.eureka={@insight == :moon} role="status">{@insight.thought}</p>
    <ul class="key">
      for ending in Ending.all {
        <li style.border-color={fringe.marker(ending)}>
          "{playback.page.finished().count(ride => ride.ending == ending)} {ending.label}"
        </li>
      }
    </ul>
    <div class="fringe">
      <canvas
        id="fringe"
        role="img"
        aria-label="A fringe of {playback.ride_count.with_noun("stroke", "strokes")}"
        on.mount={await keep_painted(element)}
      ></canvas>
    </div>
  </section>
}
