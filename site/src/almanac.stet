// This year's wall calendar, where parties are booked.
import icons { Icon }
import widgets/dialog { Dialog }
import ./book
import ./margin
import ./playback
import ./rules/calendar { Date, Month, clock_text, date_name, month_of }
import ./rules/squares { Square }

live today = book.page.today()

pub view PlanParty() {
  <button id="plan" on.click={playback.set_planning(true)}>
    <Icon name={icons.party_popper}/>"Plan a party"
  </button>
}

pub view Almanac() {
  // The date that the keyboard is on. Its month is the one that shows.
  var cursor: Date = @today
  live month = month_of(@cursor)

  task begin_at_today { Window.focus("date-{@today}") }

  fn turn(months: Int) {
    other = Month.all.get(Int(@month) + months) else return
    @cursor = other.first_day + min(@cursor - @month.first_day, other.length() - 1)
  }

  fn step(days: Int) {
    if Date.of(@cursor + days) is some(date) { @cursor = date }
  }

  fn hear(event: KeyEvent) {
    match event.key {
      "ArrowLeft" => step(-1)
      "ArrowRight" => step(1)
      "ArrowUp" => step(-7)
      "ArrowDown" => step(7)
      "PageUp" => turn(-1)
      "PageDown" => turn(1)
      else => return
    }

    event.prevent_default()
    Window.focus("date-{@cursor}")
  }

  <Dialog class="almanac" aria-label="The almanac" on.close={playback.set_planning(false)}>
    <div class="months">
      <button aria-label="Previous month" aria-disabled={@month == :january} on.click={turn(-1)}>
        <Icon name={icons.chevron_left}/>
      </button>
      <h2 aria-live="polite">"{@month.title} " <small>"year {playback.year}"</small></h2>
      <button aria-label="Next month" aria-disabled={@month == :december} on.click={turn(1)}>
        <Icon name={icons.chevron_right}/>
      </button>
      <button aria-label="Close" on.click={playback.set_planning(false)}>
        <Icon name={icons.x}/>
      </button>
    </div>
    <div
      class="dates"
      role="group"
      aria-label="Dates. The arrow keys move."
      on.keydown={hear(event)}
    >
      for date in @month.first_day..@month.first_day + @month.length() {
        <DateSquare
          square={squares.of(playback.year, date, margin.insight)}
          id="date-{date}"
          tabindex={if date == @cursor { 0 } else { -1 }}
          on.focus={@cursor = date}
        />
      }
    </div>
    <ul class="legend" aria-hidden="true">
      <li><i class="ring"></i>"today"</li>
      if margin.insight.includes(:moon) {
        <li><i class="moon new"></i>"new moon"</li>
        <li><i class="moon full"></i>"full moon"</li>
      }
    </ul>
  </Dialog>
}

// What a screen reader says of a square.
fn describe(square: Square) -> Text {
  var parts: List<Text> = [date_name(square.date)]
  if square.moon is some(moon) { parts.push("{moon.name} moon") }
  if square.is_equinox { parts.push("equinox") }
  (parts + square.bores.map(time => "bore at {clock_text(time)}")).join(", ")
}

view DateSquare(square: Square, ...button) {
  <button
    aria-label={describe(square)}
    aria-current={if square.date == @today { "date" } else { none }}
    ...
  >
    <b>"{square.date - month_of(square.date).first_day + 1}"</b>
    if square.moon is some(moon) { <i class="moon {moon.name}"></i> }
    for time in square.bores { <time>{clock_text(time)}</time> }
    if square.is_equinox { <em>"equinox"</em> }
  </button>
}
