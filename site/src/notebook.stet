// Her notes on the latest rides, or on one that's been picked from the margin.
import ./book
import ./drawing/fringe
import ./margin
import ./playback
import ./rules/calendar { clock_text, date_text }
import ./rules/remarks
import ./rules/rides { Ride }
import ./rules/river { distance_text }
import ./rules/tides

const entries_shown = 6

live latest = book.page.finished()[max(playback.ride_count - entries_shown, 0)..].reversed()

pub view Notebook() {
  <section class="notebook" tabindex="0" aria-label="Her notebook">
    if margin.picked is some(ride) {
      <h2>"Looking back"</h2>
      <Entry ride={ride}/>
    } else {
      <h2>"My notebook"</h2>
      for ride in @latest { <Entry ride={ride}/> }
      if @latest.size < entries_shown {
        <p class="remark">
          "Twice a day the tide sends a wave the wrong way up the river. It's 20 km from the "
          "slipway to my garden, and this year I am going to ride it all the way."
        </p>
      }
    }
  </section>
}

view Entry(ride: Ride) {
  time = tides.time_of(ride.tide)

  <article style.border-color={fringe.marker(ride.ending)}>
    <h3>
      "{date_text(time)}, {clock_text(time)} " <strong>{distance_text(ride.distance)}</strong>
    </h3>
    <p class="ending">{remarks.summary(ride)}</p>
    <p class="remark">{remarks.remark(ride, has_guests: book.page.has_guests(ride.tide))}</p>
    for earlier, outcome in playback.outcomes key outcome.tide {
      if outcome.tide == ride.tide {
        <p class="remark party">{remarks.party_remark(outcome.is_triumph, earlier)}</p>
      }
    }
  </article>
}
