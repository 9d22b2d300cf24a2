// One year's page of the notebook: how much of it has been played, and the flags that were planted.
import ./calendar { Time, Year }
import ./outing { Beat }
import ./rides { Ride, ride_on }
import ./river { Step }
import ./tides { Tide }

pub type Diary {
  pub readonly year: Year,
  // The whole year is worked out first, so playing it only uncovers rides and can't change them.
  plan: Frozen<List<Ride>>,
  // Beats since the year's first outing began.
  played: Int,
  flags: Map<Int, Step>,
}
  claim @plan.size == tides.count_in(@year)
  claim every i in 0..@plan.size { @plan[i] == nth_ride(@year, i) }
  claim 0 <= @played < @plan.size * outing.length

fn nth_ride(year: Year, index: Int) -> Ride {
  require 0 <= index <= 706

  ride_on(tides.first_of(year) + index)
}

// The year opens with her waiting on the slipway.
pub fn Diary.new(year: Year) -> Diary {
  plan = List.filled_by(tides.count_in(year), i => nth_ride(year, i))
  Diary { year, plan: Frozen.of(plan), played: outing.arrival, flags: Map() }
}

fn Diary.last_beat(self) -> Int { @plan.size * outing.length - 1 }

pub fn Diary.is_over(self) -> Bool { @played == @last_beat() }

pub fn Diary.beat(self) -> Beat { @played % outing.length }

// The ride of the outing that's being shown, which may not have begun yet.
pub fn Diary.current(self) -> Ride { @plan[@played / outing.length] }

// An outing can spill over New Year, and her watch then waits at the edge of the page.
pub fn Diary.now(self) -> Time {
  first = calendar.new_year(@year)
  outing.time_at(@current(), @beat()).clamp(first, first + calendar.year_length - 1)
}

pub fn Diary.finished_count(self) -> Int {
  @played / outing.length + if @beat() >= outing.finish(@current()) { 1 } else { 0 }
}

// The rides that are over, each of which has a stroke in the margin.
pub fn Diary.finished(self) -> [Ride] {
  // No tide is skipped or repeated, and however it was played, each has the same ride.
  claim every i in 0..result.size { result[i] == nth_ride(@year, i) }
  claim @played / outing.length <= result.size <= @played / outing.length + 1
  claim if @is_over() { result.size == tides.count_in(@year) }

  @plan[..@finished_count()]
}

pub fn Diary.play(edit self, beats: Size) {
  claim identical(self, Diary { ..old self, played: @played })
  claim @played == min(old @played + beats, @last_beat())

  @played = min(@played + beats, @last_beat())
}

// The first bore that she hasn't caught yet, unless this year has no more.
pub fn Diary.next_tide(self) -> Tide? {
  index = @played / outing.length + if @beat() >= outing.launch { 1 } else { 0 }
  @plan.get(index)?.tide
}

// Skips to the next time that she arrives at the slipway.
pub fn Diary.skip_ahead(edit self) {
  claim @is_over() or @beat() == outing.arrival
  claim @is_over() or old @played < @played <= old @played + outing.length

  @play(outing.length - (@beat() - outing.arrival).floor_mod(outing.length))
}

// How long it is until she sets off on the year's first ride home, unless she already has.
pub fn Diary.beats_to_homecoming(self) -> Size? {
  first = try @plan.find_where(ride => ride.ending == :home)
  beats = first * outing.length + outing.launch - @played
  if beats > 0 { beats } else { none }
}

pub fn Diary.flag_for(self, tide: Tide) -> Step? { @flags.get(tide) }

// Plants the flag for the next bore, or moves it.
pub fn Diary.plant_flag(edit self, step: Step) {
  claim if @next_tide() is some(tide) { @flag_for(tide) == step }

  // Nobody can cheat, by planting or moving the flag for a ride that has begun.
  claim every i in 0..@plan.size {
    if i * outing.length + outing.launch <= @played {
      @flag_for(@plan[i].tide) == (old self).flag_for(@plan[i].tide)
    }
  }

  claim identical(self, Diary { ..old self, flags: @flags })

  tide = @next_tide() else return
  @flags[tide] = step
}

pub proof fn a_finished_page_shows_a_ride_home(diary: Diary) {
  require diary.is_over()
  claim any ride in diary.finished() { ride.distance == river.home }

  rides.every_year_has_a_ride_home(diary.year)
}
