// What's known about the next bore, and the flag that's been planted for it.
import ./book
import ./controls { GoThere }
import ./playback
import ./rules/calendar { clock_text, date_name, date_text }
import ./rules/guesses
import ./rules/parties
import ./rules/rides { Bore, least_wave }
import ./rules/river { distance_text }
import ./slider { Slider }

live settled = guesses.settled(book.page)

pub view Forecast(bore: Bore) {
  <section class="slip">
    <h2>"Next bore: {date_text(bore.time)}, {clock_text(bore.time)}"</h2>
    <p id="outlook">
      <strong>"{bore.height} cm tall."</strong>
      " {bore.wind.label}. "
      if bore.flood > 0 { "River in flood. " }
      "It will lose {bore.drag() / 10}.{bore.drag() % 10} cm each km, and she sinks below {least_wave} cm."
    </p>
    <label>
      <span id="flag">
        if playback.next_flag is some(step) {
          "Your flag is at {distance_text(step)}."
        } else {
          "Where will she sink? Click the river to plant a flag, or slide one."
        }
      </span>
      <Slider/>
    </label>
    <Verdict/>
    <PartyNews/>
  </section>
}

pub view YearEnd() {
  <section class="slip">
    if playback.is_year_over {
      finished = book.page.finished()
      surfed = finished.sum(ride => ride.distance)
      homecomings = finished.count(ride => ride.ending == :home)
      <h2>"That was year {playback.year}"</h2>
      <p id="totals">
        "She caught {finished.size} bores, surfed {(surfed / 10).with_commas()} km, and got home "
        "{homecomings.with_noun("time", "times")}."
      </p>
      if playback.year < calendar.last_year {
        <button on.click={book.turn_page()}>"Turn the page"</button>
      }
    } else {
      <h2>"That's the year's last bore"</h2>
    }
    <Verdict/>
    <PartyNews/>
  </section>
}

view Verdict() {
  <p id="verdict" role="status">
    if @settled.last() is some(guess) {
      "{guess.verdict()} {guesses.score_text(@settled)}"
    } else {
      "Click a bend's name to peek at its depth."
    }
  </p>
}

view PartyNews() {
  <div id="parties" role="status">
    if parties.next(book.page) is some(date) {
      <div class="next-party"><p>"Next party: {date_name(date)}."</p><GoThere/></div>
    }
    if not playback.outcomes.is_empty() { <p>{parties.score_text(playback.outcomes)}</p> }
  </div>
}
