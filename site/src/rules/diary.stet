// One year's page of the diary: how much of it has been played, its flags and its parties.
// The functions that its claims call, such as `has_begun`, are in diary/specs.stet.
import json { Json }
import ./bookings { Bookings, Refusal }
import ./calendar { Date, Time, Year }
import ./outing { Beat }
import ./rides { Ride, ride_on }
import ./river { Step }
import ./tides { Tide }

part diary/bookmark, diary/occasions, diary/proofs, diary/specs

pub type Diary {
  pub readonly year: Year,
  // The whole year is worked out first, so playing it only uncovers rides and can't change them.
  plan: Frozen<List<Ride>>,
  // Beats since the year's first outing began.
  played: Int,
  flags: Map<Int, Step>,
  pub readonly parties: Bookings,
}
  claim @plan.size == tides.count_in(@year)
  claim every i in 0..@plan.size { @plan[i] == nth_ride(@year, i) }
  claim outing.arrival <= @played < @plan.size * outing.length
  // Each flag is for one of this year's bores, and none is for a later one than the next.
  claim every tide, _ in @flags {
    0 <= tide - tides.first_of(@year) < @plan.size and launch_of(@year, tide - 1) <= @played
  }
  claim every method except [turn_page] { carries_on(old self, self) }
  claim every method except [turn_page] { keeps_its_invitations(old self, self) }

// The year opens with her waiting on the slipway.
pub fn Diary.new(year: Year) -> Diary {
  claim result.year == year and result.next_tide() == tides.first_of(year)
  claim result.finished_count() == 0 and every tide: Tide { result.flag_for(tide) is none }
  claim result.parties.dates.is_empty()

  plan = List.filled_by(tides.count_in(year), i => nth_ride(year, i))
  Diary { year, plan: Frozen.of(plan), played: outing.arrival, flags: Map(), parties: Bookings() }
}

fn nth_ride(year: Year, index: Int) -> Ride {
  require 0 <= index <= 706

  ride_on(tides.first_of(year) + index)
}

fn Diary.last_beat(self) -> Int { @plan.size * outing.length - 1 }

pub fn Diary.is_over(self) -> Bool { @played == @last_beat() }

pub fn Diary.beat(self) -> Beat { @played % outing.length }

// The ride of the outing that's being shown, which may not have begun yet.
pub fn Diary.current(self) -> Ride {
  claim result == nth_ride(@year, @played / outing.length)

  // While its flag can still be moved, she's on dry land.
  claim (@next_tide() == result.tide)
    == (outing.scene_at(result, @beat()).stage is :cycling | :waiting)

  @plan[@played / outing.length]
}

// An outing can spill over New Year, and her watch then waits at the edge of the page.
pub fn Diary.now(self) -> Time {
  claim 0 <= result - calendar.new_year(@year) < 365 * calendar.day

  // It agrees with the tide table about which bore is next.
  spec since_bore = result - tides.time_of(@current().tide)
  claim if @beat() <= outing.launch { -tides.interval < since_bore <= 0 }
  claim if @beat() >= outing.launch { 0 <= since_bore < tides.interval }

  first = calendar.new_year(@year)
  outing.time_at(@current(), @beat()).clamp(first, first + calendar.year_length - 1)
}

// The date at the top of the page.
pub fn Diary.today(self) -> Date { calendar.day_of_year(@now()) }

pub fn Diary.finished_count(self) -> Int {
  @played / outing.length + if @beat() >= outing.finish(@current()) { 1 } else { 0 }
}

// The rides that are over, each of which has a stroke in the margin.
pub fn Diary.finished(self) -> [Ride] {
  // No tide is skipped or repeated, and however it was played, each has the same ride.
  claim every i in 0..result.size { result[i] == nth_ride(@year, i) }
  claim @played / outing.length <= result.size <= @played / outing.length + 1
  claim if @is_over() { result.size == tides.count_in(@year) }

  // A ride is entered on the beat that it ends, which is never while its flag can still be moved.
  claim every i in 0..@plan.size {
    (i < result.size) == (i * outing.length + outing.finish(@plan[i]) <= @played)
  }

  claim every ride in result { has_begun(self, ride.tide) and @next_tide() != ride.tide }

  @plan[..@finished_count()]
}

pub fn Diary.play(edit self, beats: Size) {
  claim identical(self, Diary { ..old self, played: @played })
  claim @played == min(old @played + beats, @last_beat())

  @played = min(@played + beats, @last_beat())
}

// The first bore that she hasn't caught yet, unless this year has no more.
pub fn Diary.next_tide(self) -> Tide? {
  claim every ride in @plan {
    has_begun(self, ride.tide) == if result is some(next) { ride.tide < next } else { true }
  }

  claim if result is some(next) { 0 <= next - tides.first_of(@year) < tides.count_in(@year) }

  index = @played / outing.length + if @beat() >= outing.launch { 1 } else { 0 }
  @plan.get(index)?.tide
}

// Skips to the next time that she arrives at the slipway.
pub fn Diary.skip_ahead(edit self) {
  claim only_plays_on(old self, self) and stops_at_next_wait(old self, self)

  @play(outing.length - (@beat() - outing.arrival).floor_mod(outing.length))
}

// Skips to her arrival at the slipway for a date's first bore, unless that has been and gone.
pub fn Diary.skip_to(edit self, date: Date) {
  claim only_plays_on(old self, self) and stops_for_first_bore(old self, self, date)
  claim could_be_skipped_to(old self, self)

  index = tides.first_on(@year, date) - tides.first_of(@year)
  to_go = index * outing.length + outing.arrival - @played
  if to_go <= 0 { return }
  proof skips_from_wait_to_wait(self, index - waits_begun(self))
  @play(to_go)
}

pub fn Diary.flag_for(self, tide: Tide) -> Step? { @flags.get(tide) }

// Plants the flag for the next bore, or moves it.
pub fn Diary.plant_flag(edit self, step: Step) {
  claim if @next_tide() is some(tide) { @flag_for(tide) == step }
  claim only_flags_the_next(old self, self)

  tide = @next_tide() else return
  @flags[tide] = step
}

// Gives the reason, if it's refused.
pub fn Diary.book_party(edit self, date: Date) -> Refusal? {
  spec booked = old @parties.dates
  claim (result is none)
    == (date - @today() >= 7
      and booked.size < 3
      and every other in booked { (date - other).abs() >= 7 })
  claim if result is none { @parties.dates.has(date) } else { identical(self, old self) }
  claim only_rebooks(old self, self, date)

  @parties.add(date, @today())
}

pub fn Diary.call_off_party(edit self, date: Date) -> Refusal? {
  claim (result is none) == ((old @parties.dates).has(date) and date - @today() >= 7)
  claim if result is none { not @parties.dates.has(date) } else { identical(self, old self) }
  claim only_rebooks(old self, self, date)

  @parties.remove(date, @today())
}

// Whether the village turns out for this bore: it comes on a party's date, and no earlier one that
// day takes her home.
pub fn Diary.has_guests(self, tide: Tide) -> Bool {
  if not @parties.dates.has(tides.date_of(tide)) { return false }

  // No date has three bores.
  before = @plan.get(tide - tides.first_of(@year) - 1) else return true
  before.ending != :home or tides.date_of(before.tide) != tides.date_of(tide)
}

pub fn Diary.turn_page(edit self) {
  claim if (old self).is_over() and old @year < 9999 {
    @year == old @year + 1 and identical(self, Diary(@year))
  } else {
    identical(self, old self)
  }

  if @is_over() and Year.of(@year + 1) is some(next) { self = Diary(next) }
}
