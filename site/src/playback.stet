// The state of the calendar: where it has got to, and how fast it's going.
import ./book
import ./rules/calendar { Date }
import ./rules/diary
import ./rules/outing
import ./rules/parties
import ./rules/tides { Tide }
import ./shelf
import ./start_over

pub table Pace | label: Str | beats_a_millisecond: Int | meaning: Str {
  dawdle       | "Dawdle"   | 1                        | "A tide in 36 seconds"
  stroll       | "Stroll"   | 2                        | "A tide in 18 seconds"
  trot         | "Trot"     | 12                       | "A tide in 3 seconds"
  canter       | "Canter"   | 72                       | "About a day a second"
  gallop       | "Gallop"   | 504                      | "About a week a second"
}

// A hidden tab gets no frames, and the calendar shouldn't leap when it comes back.
const longest_frame = 250

// The beat at which she has been cheered for long enough.
const end_of_applause = 31_000

pub var pace = Pace.stroll

pub var is_paused =
  shelf.at_opening is not :nothing or Window.matches_media("(prefers-reduced-motion: reduce)")

// A hurried calendar drops to a stroll for the year's first ride home and for each party, which it
// would be a shame to miss.
pub var is_lingering = false

// Time and its keys wait while this is true.
pub var is_planning = false

// How long the calendar has really been running.
pub var seconds = 0.0

pub live year = book.page.year
pub live ride_count = book.page.finished_count()
pub live now = book.page.now()
live ride = book.page.current()
pub live next_tide = book.page.next_tide()
pub live next_flag = if @next_tide is some(tide) { book.page.flag_for(tide) } else { none }
pub live has_guests = book.page.has_guests(@ride.tide)
pub live outcomes = parties.settled(book.page)
pub live is_year_over = book.page.is_over()
live true_pace = if @is_lingering { Pace.stroll } else { @pace }

// The tides are going by too fast to follow one ride at a time.
pub live is_too_fast = @true_pace is :canter | :gallop and not @is_paused and not @is_year_over

// The page says when it's lingering, which would give away a ride that could still be flagged.
tested claim if @is_lingering {
  (@ride.ending == :home or @has_guests) and @next_tide != @ride.tide
}

task run_calendar {
  run while not @is_paused and not @is_year_over and not @is_planning and not start_over.is_asking

  var last_frame = (await Window.next_frame()).to_int_clamped()
  loop {
    frame = (await Window.next_frame()).to_int_clamped()
    elapsed = (frame - last_frame).clamp(0, longest_frame)
    play(elapsed * @true_pace.beats_a_millisecond)
    @seconds += F64(elapsed) / 1000.0
    last_frame = frame
  }
}

fn play(beats: Size) {
  claim diary.only_plays_on(old book.page, book.page)

  // However long a frame is, a hurried calendar doesn't run past the first ride home.
  spec is_fast = (old @pace).beats_a_millisecond > Pace.stroll.beats_a_millisecond
  claim if is_fast
      and diary.has_headed_home(book.page)
      and not diary.has_headed_home(old book.page) {
    @is_lingering and book.page.beat() == outing.launch and book.page.current().ending == :home
  }

  // Nor does it run past a party's ride.
  claim every tide: Tide {
    if is_fast
        and diary.has_headed_for_a_party(book.page, tide)
        and not diary.has_headed_for_a_party(old book.page, tide) {
      @is_lingering and book.page.beat() == outing.launch and book.page.current().tide == tide
    }
  }

  // It only slows for a ride home or a party, and never before she has set off.
  claim if @is_lingering and not old @is_lingering {
    spec current = book.page.current()
    is_fast
      and book.page.beat() == outing.launch
      and (current.ending == :home or book.page.has_guests(current.tide))
  }

  spec was = book.page
  is_hurried = @pace is :trot | :canter | :gallop
  if is_hurried and book.page.beats_to_occasion() is some(to_go) and to_go <= beats {
    book.play(to_go)
    proof diary.misses_no_occasion(was, book.page)
    @is_lingering = true
    return
  }

  book.play(beats)
  if is_hurried {
    proof diary.misses_no_occasion(was, book.page)
  }

  if book.page.beat() >= end_of_applause { @is_lingering = false }
}

pub fn toggle_pause() {
  claim identical(book.page, old book.page)

  @is_paused = not @is_paused
}

pub fn set_planning(is_open: Bool) {
  claim identical(book.page, old book.page)

  @is_planning = is_open
}

pub fn set_pace(chosen: Pace) {
  claim identical(book.page, old book.page)

  @pace = chosen
  @is_paused = false
  @is_lingering = false
}

pub fn skip_ahead() {
  claim diary.only_plays_on(old book.page, book.page)
    and diary.stops_at_next_wait(old book.page, book.page)

  book.skip_ahead()
  @is_lingering = false
}

// Gives whether there was a party to go to.
pub fn go_to_party() -> Bool {
  claim result == (parties.next(old book.page) is not none)
  claim @pace == old @pace
  claim diary.only_plays_on(old book.page, book.page)
  claim diary.could_be_skipped_to(old book.page, book.page)
  claim if parties.next(old book.page) is some(party) {
    diary.stops_for_first_bore(old book.page, book.page, party) and @is_paused and not @is_lingering
  } else {
    identical(book.page, old book.page)
      and @is_paused == old @is_paused
      and @is_lingering == old @is_lingering
  }

  // It books no party, and calls none off.
  claim book.page.parties.dates == (old book.page).parties.dates

  date = parties.next(book.page) else return false
  pause_at(date)
  true
}

// This is only apart from `go_to_party` for the proof's sake. Without the search for the next party
// in sight, these claims are quick to prove and need no steps.
fn pause_at(date: Date) {
  claim @is_paused and not @is_lingering and @pace == old @pace
  claim diary.only_plays_on(old book.page, book.page)
  claim diary.stops_for_first_bore(old book.page, book.page, date)
  claim diary.could_be_skipped_to(old book.page, book.page)

  book.skip_to(date)
  @is_paused = true
  @is_lingering = false
}

pub fn pause_at_a_stroll() {
  claim identical(book.page, old book.page)

  @pace = :stroll
  @is_paused = true
  @is_lingering = false
}
