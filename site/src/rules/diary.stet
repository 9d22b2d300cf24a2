// One year's page of the notebook: how much of it has been played, its flags and its parties.
import json { Json }
import ./bookings { Bookings, Refusal }
import ./calendar { Date, Time, Year }
import ./outing { Beat }
import ./rides { Ride, ride_on }
import ./river { Step }
import ./tides { Tide }

pub type Diary {
  pub readonly year: Year,
  // The whole year is worked out first, so playing it only uncovers rides and can't change them.
  plan: Frozen<List<Ride>>,
  // Beats since the year's first outing began.
  played: Int,
  flags: Map<Int, Step>,
  pub readonly parties: Bookings,
}
  claim @plan.size == tides.count_in(@year)
  claim every i in 0..@plan.size { @plan[i] == nth_ride(@year, i) }
  claim outing.arrival <= @played < @plan.size * outing.length
  // Each flag is for one of this year's bores, and none is for a later one than the next.
  claim every tide, _ in @flags {
    spec index = tide - tides.first_of(@year)
    0 <= index < @plan.size and (index - 1) * outing.length + outing.launch <= @played
  }
  claim every method except [turn_page] { carries_on(old self, self) }
  claim every method except [turn_page] { keeps_its_invitations(old self, self) }

// Whether she has set off on this bore. That goes by the beat, and not by `next_tide`.
spec fn has_begun(page: Diary, tide: Tide) -> Bool {
  (tide - tides.first_of(page.year)) * outing.length + outing.launch <= page.played
}

// It's the same year, time hasn't gone back, and each ride that had begun has the flag that it had.
spec fn carries_on(was: Diary, now: Diary) -> Bool {
  now.year == was.year and now.played >= was.played and every tide: Tide {
    if has_begun(was, tide) { now.flag_for(tide) == was.flag_for(tide) }
  }
}

// No party has been booked or called off less than seven days before its date, or after it.
spec fn keeps_its_invitations(was: Diary, now: Diary) -> Bool {
  every date: Date {
    if date - was.today() < 7 { now.parties.dates.has(date) == was.parties.dates.has(date) }
  }
}

// So nobody can book or back out once they've seen how one of its rides went, or even its forecast.
pub proof fn no_party_is_bet_on_a_known_bore(was: Diary, now: Diary, tide: Tide) {
  require keeps_its_invitations(was, now)
  require tides.is_in(was.year, tide)
  require has_begun(was, tide) or tide == was.next_tide()

  spec date = tides.date_of(tide)
  claim now.parties.dates.has(date) == was.parties.dates.has(date)

  tides.dates_count_from_new_year(was.year, tide)

  // Even the next bore is within two tides of her watch, which is far less than a week.
  prove tides.time_of(tide) <= was.now() + 2 * tides.interval
}

// No ride, flag or moment has changed, and no party but the one on `date`.
pub spec fn only_rebooks(was: Diary, now: Diary, date: Date) -> Bool {
  identical(now, Diary { ..was, parties: now.parties }) and every other: Date {
    other == date or now.parties.dates.has(other) == was.parties.dates.has(other)
  }
}

// Nothing has happened but the passing of time.
pub spec fn only_plays_on(was: Diary, now: Diary) -> Bool {
  identical(now, Diary { ..was, played: now.played }) and now.played >= was.played
}

// Time has gone on to her next arrival at the slipway, or else to the end of the year.
pub spec fn stops_at_next_wait(was: Diary, now: Diary) -> Bool {
  now.played <= was.played + outing.length
    and (now.is_over() or (now.beat() == outing.arrival and now.played > was.played))
}

// She's waiting for a date's first bore, 50 minutes before it, with its flag still to be planted.
// If she had already got that far, no time has passed.
pub spec fn stops_for_first_bore(was: Diary, now: Diary, date: Date) -> Bool {
  opaque

  tide = tides.first_on(was.year, date)
  if was.played >= (tide - tides.first_of(was.year)) * outing.length + outing.arrival {
    return now.played == was.played
  }

  now.beat() == outing.arrival
    and now.next_tide() == tide
    and now.now() == tides.time_of(tide) - 50 * calendar.minute
}

// The page after Next tide has been pressed that many times.
pub spec fn after_skips(page: Diary, count: Int) -> Diary {
  if count <= 0 { return page }
  var later = after_skips(page, count - 1)
  later.skip_ahead()
  later
}

// Pressing Next tide often enough would give this very page, so it has the same strokes, score and
// triumphs.
pub spec fn could_be_skipped_to(was: Diary, now: Diary) -> Bool {
  opaque

  identical(now, after_skips(was, waits_begun(now) - waits_begun(was)))
}

spec fn waits_begun(page: Diary) -> Int { (page.played - outing.arrival) / outing.length }

proof fn skips_from_wait_to_wait(page: Diary, count: Int) {
  spec played = (waits_begun(page) + count) * outing.length + outing.arrival

  require count >= 1 and played <= page.last_beat()

  claim only_plays_on(page, after_skips(page, count)) and after_skips(page, count).played == played

  if count > 1 { skips_from_wait_to_wait(page, count - 1) }
}

// She has set off on one of the year's rides home.
pub spec fn has_headed_home(page: Diary) -> Bool {
  any i in 0..page.plan.size {
    page.plan[i].ending == :home and i * outing.length + outing.launch <= page.played
  }
}

// She has set off on this bore of the page's year, and it has guests.
pub spec fn has_headed_for_a_party(page: Diary, tide: Tide) -> Bool {
  tide >= tides.first_of(page.year) and has_begun(page, tide) and page.has_guests(tide)
}

// Nothing has changed but the flag for the next bore.
pub spec fn only_flags_the_next(was: Diary, now: Diary) -> Bool {
  identical(now, Diary { ..was, flags: now.flags }) and every tide: Tide {
    tide == was.next_tide() or now.flag_for(tide) == was.flag_for(tide)
  }
}

fn nth_ride(year: Year, index: Int) -> Ride {
  require 0 <= index <= 706

  ride_on(tides.first_of(year) + index)
}

// The year opens with her waiting on the slipway.
pub fn Diary.new(year: Year) -> Diary {
  claim result.year == year and result.next_tide() == tides.first_of(year)
  claim result.finished_count() == 0 and every tide: Tide { result.flag_for(tide) is none }
  claim result.parties.dates.is_empty()

  plan = List.filled_by(tides.count_in(year), i => nth_ride(year, i))
  Diary { year, plan: Frozen.of(plan), played: outing.arrival, flags: Map(), parties: Bookings() }
}

// A claim about a var that holds a Diary needs to be shown that there is one.
pub spec fn any_page() -> Diary { Diary(1) }

fn Diary.last_beat(self) -> Int { @plan.size * outing.length - 1 }

pub fn Diary.is_over(self) -> Bool { @played == @last_beat() }

pub fn Diary.beat(self) -> Beat { @played % outing.length }

// The ride of the outing that's being shown, which may not have begun yet.
pub fn Diary.current(self) -> Ride {
  claim result == nth_ride(@year, @played / outing.length)

  // While its flag can still be moved, she's on dry land.
  claim (@next_tide() == result.tide)
    == (outing.scene_at(result, @beat()).stage is :cycling | :waiting)

  @plan[@played / outing.length]
}

// An outing can spill over New Year, and her watch then waits at the edge of the page.
pub fn Diary.now(self) -> Time {
  claim 0 <= result - calendar.new_year(@year) < 365 * calendar.day

  // It agrees with the tide table about which bore is next.
  spec since_bore = result - tides.time_of(@current().tide)
  claim if @beat() <= outing.launch { -tides.interval < since_bore <= 0 }
  claim if @beat() >= outing.launch { 0 <= since_bore < tides.interval }

  first = calendar.new_year(@year)
  outing.time_at(@current(), @beat()).clamp(first, first + calendar.year_length - 1)
}

// The date at the top of the page.
pub fn Diary.today(self) -> Date { calendar.day_of_year(@now()) }

pub fn Diary.finished_count(self) -> Int {
  @played / outing.length + if @beat() >= outing.finish(@current()) { 1 } else { 0 }
}

// The rides that are over, each of which has a stroke in the margin.
pub fn Diary.finished(self) -> [Ride] {
  // No tide is skipped or repeated, and however it was played, each has the same ride.
  claim every i in 0..result.size { result[i] == nth_ride(@year, i) }
  claim @played / outing.length <= result.size <= @played / outing.length + 1
  claim if @is_over() { result.size == tides.count_in(@year) }

  // A ride is entered on the beat that it ends, which is never while its flag can still be moved.
  claim every i in 0..@plan.size {
    (i < result.size) == (i * outing.length + outing.finish(@plan[i]) <= @played)
  }

  claim every ride in result { has_begun(self, ride.tide) and @next_tide() != ride.tide }

  @plan[..@finished_count()]
}

pub fn Diary.play(edit self, beats: Size) {
  claim identical(self, Diary { ..old self, played: @played })
  claim @played == min(old @played + beats, @last_beat())

  @played = min(@played + beats, @last_beat())
}

// The first bore that she hasn't caught yet, unless this year has no more.
pub fn Diary.next_tide(self) -> Tide? {
  claim every ride in @plan {
    has_begun(self, ride.tide) == if result is some(next) { ride.tide < next } else { true }
  }

  claim if result is some(next) { 0 <= next - tides.first_of(@year) < tides.count_in(@year) }

  index = @played / outing.length + if @beat() >= outing.launch { 1 } else { 0 }
  @plan.get(index)?.tide
}

// Skips to the next time that she arrives at the slipway.
pub fn Diary.skip_ahead(edit self) {
  claim only_plays_on(old self, self) and stops_at_next_wait(old self, self)

  @play(outing.length - (@beat() - outing.arrival).floor_mod(outing.length))
}

// Skips to her arrival at the slipway for a date's first bore, unless that has been and gone.
pub fn Diary.skip_to(edit self, date: Date) {
  claim only_plays_on(old self, self) and stops_for_first_bore(old self, self, date)
  claim could_be_skipped_to(old self, self)

  index = tides.first_on(@year, date) - tides.first_of(@year)
  to_go = index * outing.length + outing.arrival - @played
  if to_go <= 0 { return }
  proof skips_from_wait_to_wait(self, index - waits_begun(self))
  @play(to_go)
}

// How long it is until she sets off on the year's first ride home, unless she already has.
pub fn Diary.beats_to_homecoming(self) -> Size? {
  // The page says that it's slowing down, so that mustn't happen until it's too late to flag.
  claim if result is some(beats) {
    (@played + beats) % outing.length == outing.launch
      and @plan.get((@played + beats) / outing.length)?.ending == :home
  }

  // No ride home comes sooner.
  claim if not has_headed_home(self) {
    every i in 0..@plan.size {
      if @plan[i].ending == :home {
        result is some(beats) and @played + beats <= i * outing.length + outing.launch
      }
    }
  }

  first = try @plan.find_where(ride => ride.ending == :home)
  beats = first * outing.length + outing.launch - @played
  if beats > 0 { beats } else { none }
}

pub fn Diary.flag_for(self, tide: Tide) -> Step? { @flags.get(tide) }

// Plants the flag for the next bore, or moves it.
pub fn Diary.plant_flag(edit self, step: Step) {
  claim if @next_tide() is some(tide) { @flag_for(tide) == step }

  // Nobody can cheat, by planting or moving the flag for a ride that has begun.
  claim every i in 0..@plan.size {
    if i * outing.length + outing.launch <= @played {
      @flag_for(@plan[i].tide) == (old self).flag_for(@plan[i].tide)
    }
  }

  claim only_flags_the_next(old self, self)

  tide = @next_tide() else return
  @flags[tide] = step
}

// Gives the reason, if it's refused.
pub fn Diary.book_party(edit self, date: Date) -> Refusal? {
  spec booked = old @parties.dates
  claim (result is none)
    == (date - @today() >= 7
      and booked.size < 3
      and every other in booked { (date - other).abs() >= 7 })
  claim if result is none { @parties.dates.has(date) } else { identical(self, old self) }
  claim only_rebooks(old self, self, date)

  @parties.add(date, @today())
}

pub fn Diary.call_off_party(edit self, date: Date) -> Refusal? {
  claim (result is none) == ((old @parties.dates).has(date) and date - @today() >= 7)
  claim if result is none { not @parties.dates.has(date) } else { identical(self, old self) }
  claim only_rebooks(old self, self, date)

  @parties.remove(date, @today())
}

// Whether the village turns out for this bore: it comes on a party's date, and no earlier one that
// day takes her home.
pub fn Diary.has_guests(self, tide: Tide) -> Bool {
  if not @parties.dates.has(tides.date_of(tide)) { return false }

  // No date has three bores.
  before = @plan.get(tide - tides.first_of(@year) - 1) else return true
  before.ending != :home or tides.date_of(before.tide) != tides.date_of(tide)
}

// How long it is until she next sets off on a ride that has guests.
pub fn Diary.beats_to_party(self) -> Size? {
  claim if result is some(beats) {
    beats > 0
      and (@played + beats) % outing.length == outing.launch
      and @plan.get((@played + beats) / outing.length) is some(ride)
      and @has_guests(ride.tide)
  }

  claim every i in 0..@plan.size {
    spec launch = i * outing.length + outing.launch
    if launch > @played and @has_guests(@plan[i].tide) {
      result is some(beats) and @played + beats <= launch
    }
  }

  next = try @next_tide()
  index = try @plan.find_where(ride => ride.tide >= next and @has_guests(ride.tide))
  index * outing.length + outing.launch - @played
}

// How long it is until the next ride that a hurried calendar slows for.
pub fn Diary.beats_to_occasion(self) -> Size? {
  (homecoming, party) = (@beats_to_homecoming(), @beats_to_party())
  min(homecoming else return party, party else return homecoming)
}

pub spec fn beats_between(was: Diary, now: Diary) -> Int { now.played - was.played }

// Playing up to an occasion stops as she sets off, and playing no further than that passes none.
pub proof fn misses_no_occasion(was: Diary, now: Diary) {
  require only_plays_on(was, now)
  require if was.beats_to_occasion() is some(beats) { beats_between(was, now) <= beats }

  spec is_there = was.beats_to_occasion() is some(beats) and beats_between(was, now) == beats
  spec ride = now.current()
  claim if is_there {
    now.beat() == outing.launch and (ride.ending == :home or now.has_guests(ride.tide))
  }

  claim if has_headed_home(now) and not has_headed_home(was) { is_there and ride.ending == :home }
  claim every tide: Tide {
    if has_headed_for_a_party(now, tide) and not has_headed_for_a_party(was, tide) {
      is_there and ride.tide == tide
    }
  }

  prove every tide: Tide {
    if has_headed_for_a_party(now, tide) and not has_headed_for_a_party(was, tide) {
      is_there and ride.tide == tide
    }
  } by {
    if has_headed_for_a_party(now, tide) and not has_headed_for_a_party(was, tide) {
      spec i = tide - tides.first_of(was.year)
      prove was.plan[i].tide == tide and was.has_guests(tide)
    }
  }
}

pub fn Diary.turn_page(edit self) {
  claim if (old self).is_over() and old @year < 9999 {
    @year == old @year + 1 and identical(self, Diary(@year))
  } else {
    identical(self, old self)
  }

  if @is_over() and Year.of(@year + 1) is some(next) { self = Diary(next) }
}

// All that's kept of a page between visits. Its rides follow from the year, and so does how each
// party goes.
data Bookmark { year: Year, played: Int, flags: Map<Int, Step>, parties: List<Date> = [] }
Bookmark is Json { is_saved = true }

fn Diary.bookmark(self) -> Bookmark {
  Bookmark { year: @year, played: @played, flags: @flags, parties: @parties.dates }
}

// This is none for a moment, a flag or parties that no play could have led to.
fn Bookmark.page(self) -> Diary? {
  blank = Diary(@year)
  if not (blank.played <= @played <= blank.last_beat()) { return none }

  unflagged = Diary { ..blank, played: @played }
  first = tides.first_of(@year)
  last = unflagged.next_tide() else (first + tides.count_in(@year) - 1)
  if not @flags.all((tide, _) => first <= tide <= last) { return none }
  Diary { ..unflagged, flags: @flags, parties: try Bookings.of_dates(@parties) }
}

pub fn Diary.to_text(self) -> Text { json.encode(@bookmark()) }

pub fn Diary.from_text(text: Str) -> Diary? { (try json.try_decode<Bookmark>(text)).page() }

// Any page comes back whole: its year, its rides, the moment, every flag and every party.
pub proof fn reads_back(page: Diary) { claim Diary.from_text(page.to_text()) == page }

pub proof fn a_finished_page_shows_a_ride_home(diary: Diary) {
  require diary.is_over()
  claim any ride in diary.finished() { ride.distance == river.home }

  rides.every_year_has_a_ride_home(diary.year)
}
