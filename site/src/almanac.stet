// This year's wall calendar, where parties are booked.
import icons { Icon }
import widgets/dialog { Dialog }
import ./book
import ./margin
import ./playback
import ./rules/bookings { Refusal }
import ./rules/calendar { Date, Month, clock_text, date_name, month_of }
import ./rules/squares { Square }
import ./rules/tides

live today = book.page.today()
live booked = book.page.parties.dates.sorted()

fn explain(refusal: Refusal, date: Date) -> Text {
  name = date_name(date)
  match refusal {
    :past => "{name} has been and gone."
    :too_soon => "{name} is too soon. The village needs seven days' notice."
    :all_used => "All three of this year's parties are used."
    :too_near(other) =>
      "{name} is too near the party on {date_name(other)}. Keep them seven days apart."
    :too_late => "It's too late to call off {name}. That takes seven days' notice."
    :not_booked => "There's no party on {name}."
  }
}

pub view PlanParty() {
  <button id="plan" on.click={playback.set_planning(true)}>
    <Icon name={icons.party_popper}/>"Plan a party"
  </button>
}

pub view Almanac() {
  // The date that the keyboard is on. Its month is the one that shows.
  var cursor: Date = @today
  var notice = "Which day will she get home? Pick one that's at least seven days off."
  live month = month_of(@cursor)

  task begin_at_today { Window.focus("date-{@today}") }

  fn invite(date: Date) {
    @notice = book.book_party(date).map(refusal => explain(refusal, date))
      else "The village is invited for {date_name(date)}!"
  }

  fn call_off(date: Date) {
    @notice = book.call_off_party(date).map(refusal => explain(refusal, date))
      else "The party on {date_name(date)} is called off."
  }

  fn turn(months: Int) {
    other = Month.all.get(Int(@month) + months) else return
    @cursor = other.first_day + min(@cursor - @month.first_day, other.dates().size - 1)
  }

  fn step(days: Int) {
    if Date.of(@cursor + days) is some(date) { @cursor = date }
  }

  fn hear(event: KeyEvent) {
    match event.key {
      "ArrowLeft" => step(-1)
      "ArrowRight" => step(1)
      "ArrowUp" => step(-7)
      "ArrowDown" => step(7)
      "PageUp" => turn(-1)
      "PageDown" => turn(1)
      else => return
    }

    event.prevent_default()
    Window.focus("date-{@cursor}")
  }

  <Dialog class="almanac" aria-label="The almanac" on.close={playback.set_planning(false)}>
    <div class="months">
      <button aria-label="Previous month" aria-disabled={@month == :january} on.click={turn(-1)}>
        <Icon name={icons.chevron_left}/>
      </button>
      <h2 aria-live="polite">"{@month.title} " <small>"year {playback.year}"</small></h2>
      <button aria-label="Next month" aria-disabled={@month == :december} on.click={turn(1)}>
        <Icon name={icons.chevron_right}/>
      </button>
      <button aria-label="Close" on.click={playback.set_planning(false)}>
        <Icon name={icons.x}/>
      </button>
    </div>
    <div
      class="dates"
      role="group"
      aria-label="Dates. The arrow keys move."
      on.keydown={hear(event)}
    >
      for date in @month.dates() {
        <DateSquare
          square={squares.of(playback.year, date, margin.insight)}
          id="date-{date}"
          tabindex={if date == @cursor { 0 } else { -1 }}
          on.focus={@cursor = date}
          on.click={if @booked.has(date) { call_off(date) } else { invite(date) }}
        />
      }
    </div>
    <ul class="legend" aria-hidden="true">
      <li><i class="ring"></i>"today"</li>
      <li><Icon name={icons.party_popper}/>"party"</li>
      if margin.insight.includes(:moon) {
        <li><i class="moon new"></i>"new moon"</li>
        <li><i class="moon full"></i>"full moon"</li>
      }
    </ul>
    <p id="notice" role="status">{@notice}</p>
    <h3>"Parties booked: {@booked.size} of {bookings.most}"</h3>
    <ul class="booked" tabindex="-1">
      for date in @booked {
        <li>
          <strong>{date_name(date)}</strong>
          if playback.outcomes.first_where(over => tides.date_of(over.tide) == date)
              is some(outcome) {
            <span>
              if outcome.is_triumph { "Triumph" } else { "Washout" }
            </span>
          } else {
            <button aria-label="Call off {date_name(date)}" on.click={call_off(date)}>
              "Call off"
            </button>
          }
        </li>
      }
    </ul>
  </Dialog>
}

// What a screen reader says of a square.
fn describe(square: Square) -> Text {
  var parts: List<Text> = [date_name(square.date)]
  if @booked.has(square.date) { parts.push("party") }
  if square.moon is some(moon) { parts.push("{moon.name} moon") }
  if square.is_equinox { parts.push("equinox") }
  (parts + square.bores.map(time => "bore at {clock_text(time)}")).join(", ")
}

view DateSquare(square: Square, ...button) {
  <button
    aria-label={describe(square)}
    aria-pressed={@booked.has(square.date)}
    aria-current={if square.date == @today { "date" } else { none }}
    ...
  >
    <b>"{square.date - month_of(square.date).first_day + 1}"</b>
    if square.moon is some(moon) { <i class="moon {moon.name}"></i> }
    for time in square.bores { <time>{clock_text(time)}</time> }
    if square.is_equinox { <em>"equinox"</em> }
    if @booked.has(square.date) { <Icon name={icons.party_popper}/> }
  </button>
}
