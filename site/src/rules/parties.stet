// How the parties went. None of this is kept, since it follows from the dates and the finished
// rides.
import ./calendar { Date }
import ./diary { Diary }
import ./rides { Ride, ride_on }
import ./tides { Tide, date_of, day_of, is_in }

// `tide` is that of the ride that settled the party.
pub data Outcome { tide: Tide, is_triumph: Bool }

pub type Guests = waiting | cheering | drooping

// What a ride does to a party, once it's over.
pub fn outcome_of(page: Diary, ride: Ride) -> Outcome? {
  is_triumph = ride.ending == :home
  if page.has_guests(ride.tide) and (is_triumph or tides.is_last_of_its_date(ride.tide)) {
    Outcome { tide: ride.tide, is_triumph }
  } else {
    none
  }
}

// The parties that are over, oldest first.
pub fn settled(page: Diary) -> List<Outcome> {
  claim result == page.finished().filter_map(over => outcome_of(page, over))
  claim every later in 0..result.size {
    every earlier in 0..later { result[earlier].tide < result[later].tide }
  }

  var outcomes = List<Outcome>()
  for i, ride in page.finished() {
    invariant outcomes == page.finished()[..i].filter_map(over => outcome_of(page, over))
    invariant every outcome in outcomes { outcome.tide < tides.first_of(page.year) + i }

    if outcome_of(page, ride) is some(outcome) { outcomes.push(outcome) }
  }

  outcomes
}

spec fn is_settled(page: Diary, date: Date) -> Bool {
  any outcome in settled(page) { date_of(outcome.tide) == date }
}

// The earliest party that isn't settled.
pub fn next(page: Diary) -> Date? {
  claim if result is some(date) { page.parties.dates.has(date) and not is_settled(page, date) }
  claim every date in page.parties.dates {
    is_settled(page, date) or (result is some(earliest) and earliest <= date)
  }

  over = settled(page)
  page.parties.dates.filter(date => over.all(outcome => date_of(outcome.tide) != date)).min()
}

pub fn score_text(outcomes: [Outcome]) -> Text {
  triumphs = outcomes.count(outcome => outcome.is_triumph)
  "Triumphs: {triumphs} of {outcomes.size.with_noun("party", "parties")}."
}

spec fn gets_home(tide: Tide) -> Bool { ride_on(tide).distance == 200 }

spec fn got_home_earlier_that_day(tide: Tide) -> Bool {
  any other: Tide {
    other < tide and day_of(other) == day_of(tide) and gets_home(other)
  }
}

// The guests come for each bore of a party's date, until one has taken her home.
pub proof fn guests_stay_until_she_is_home(page: Diary, tide: Tide) {
  require is_in(page.year, tide)
  claim page.has_guests(tide)
    == (page.parties.dates.has(date_of(tide)) and not got_home_earlier_that_day(tide))

  tides.dates_count_from_new_year(page.year, tide)
  if tide > 0 { tides.dates_count_from_new_year(page.year, tide - 1) }
}

// A party is settled by its first ride home, or else by its last ride. It's a triumph exactly when
// a bore of its date takes her home.
pub proof fn is_judged_by_its_date(page: Diary, tide: Tide) {
  require is_in(page.year, tide)

  spec is_last = every other: Tide { other <= tide or day_of(other) != day_of(tide) }
  spec found = outcome_of(page, ride_on(tide))
  claim (found is not none)
    == (page.parties.dates.has(date_of(tide))
      and not got_home_earlier_that_day(tide)
      and (gets_home(tide) or is_last))
  claim if found is some(outcome) {
    outcome.tide == tide
      and outcome.is_triumph
        == any other: Tide { day_of(other) == day_of(tide) and gets_home(other) }
  }

  guests_stay_until_she_is_home(page, tide)
  tides.no_day_has_three(tide, tide + 1)
}

// An outcome is listed from the moment that its ride is over, and no sooner.
pub proof fn is_settled_as_the_ride_ends(page: Diary, outcome: Outcome) {
  spec ride = ride_on(outcome.tide)
  claim settled(page).has(outcome)
    == (page.finished().has(ride) and outcome_of(page, ride) == outcome)
}

proof fn one_ride_decides(page: Diary, tide: Tide, later: Tide) {
  require is_in(page.year, tide) and is_in(page.year, later) and tide < later
  require outcome_of(page, ride_on(tide)) is not none
    and outcome_of(page, ride_on(later)) is not none
  claim date_of(tide) < date_of(later)

  tides.dates_count_from_new_year(page.year, tide)
  tides.dates_count_from_new_year(page.year, later)
}

pub proof fn none_is_settled_twice(page: Diary, earlier: Int, later: Int) {
  require 0 <= earlier < later < settled(page).size

  spec (one, other) = (settled(page)[earlier], settled(page)[later])
  claim date_of(one.tide) < date_of(other.tide)

  is_settled_as_the_ride_ends(page, one)
  is_settled_as_the_ride_ends(page, other)
  prove one.tide < other.tide
  one_ride_decides(page, one.tide, other.tide)
}

// Going to the next party never runs past it, or past any other.
pub proof fn a_trip_settles_none(was: Diary, now: Diary, date: Date, outcome: Outcome) {
  require next(was) == date
  require diary.only_plays_on(was, now) and diary.stops_for_first_bore(was, now, date)
  claim settled(now).has(outcome) == settled(was).has(outcome)

  is_settled_as_the_ride_ends(was, outcome)
  is_settled_as_the_ride_ends(now, outcome)
  spec ride = ride_on(outcome.tide)
  prove outcome_of(now, ride) == outcome_of(was, ride)
  if settled(now).has(outcome) and not was.finished().has(ride) {
    // The ride would have been on an earlier date, whose party an earlier ride had settled.
    prove is_in(was.year, outcome.tide)
    prove tides.first_of(was.year) + was.finished().size <= outcome.tide
    prove outcome.tide < tides.first_on(was.year, date)
    tides.dates_count_from_new_year(was.year, outcome.tide)
    prove date_of(outcome.tide) < date
    prove every other in settled(was) { date_of(other.tide) < date_of(outcome.tide) } by {
      is_settled_as_the_ride_ends(was, other)
      one_ride_decides(was, other.tide, outcome.tide)
    }
  }
}
