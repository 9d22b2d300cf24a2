// The terms in which the claims about a diary are written. None of this runs, and it's worked out
// apart from the code that it judges, so that one slip can't change both.
part of diary

// The beat of a year's page on which she sets off on this bore.
spec fn launch_of(year: Year, tide: Int) -> Int {
  (tide - tides.first_of(year)) * outing.length + outing.launch
}

// Whether she has set off on this bore. That goes by the beat, and not by `next_tide`.
spec fn has_begun(page: Diary, tide: Tide) -> Bool { launch_of(page.year, tide) <= page.played }

// She has set off on one of the year's rides home.
pub spec fn has_headed_home(page: Diary) -> Bool {
  any ride in page.plan { ride.ending == :home and has_begun(page, ride.tide) }
}

// She has set off on this bore of the page's year, and it has guests.
pub spec fn has_headed_for_a_party(page: Diary, tide: Tide) -> Bool {
  tide >= tides.first_of(page.year) and has_begun(page, tide) and page.has_guests(tide)
}

pub spec fn beats_between(was: Diary, now: Diary) -> Int { now.played - was.played }

// It's the same year, time hasn't gone back, and each ride that had begun has the flag that it had.
// So nobody can cheat, by planting or moving a flag once she has set off.
spec fn carries_on(was: Diary, now: Diary) -> Bool {
  now.year == was.year and now.played >= was.played and every tide: Tide {
    if has_begun(was, tide) { now.flag_for(tide) == was.flag_for(tide) }
  }
}

// No party has been booked or called off less than seven days before its date, or after it.
spec fn keeps_its_invitations(was: Diary, now: Diary) -> Bool {
  every date: Date {
    if date - was.today() < 7 { now.parties.dates.has(date) == was.parties.dates.has(date) }
  }
}

// Nothing has happened but the passing of time.
pub spec fn only_plays_on(was: Diary, now: Diary) -> Bool {
  identical(now, Diary { ..was, played: now.played }) and now.played >= was.played
}

// Nothing has changed but the flag for the next bore.
pub spec fn only_flags_the_next(was: Diary, now: Diary) -> Bool {
  identical(now, Diary { ..was, flags: now.flags }) and every tide: Tide {
    tide == was.next_tide() or now.flag_for(tide) == was.flag_for(tide)
  }
}

// No ride, flag or moment has changed, and no party but the one on `date`.
pub spec fn only_rebooks(was: Diary, now: Diary, date: Date) -> Bool {
  identical(now, Diary { ..was, parties: now.parties }) and every other: Date {
    other == date or now.parties.dates.has(other) == was.parties.dates.has(other)
  }
}

// Time has gone on to her next arrival at the slipway, or else to the end of the year.
pub spec fn stops_at_next_wait(was: Diary, now: Diary) -> Bool {
  now.played <= was.played + outing.length
    and (now.is_over() or (now.beat() == outing.arrival and now.played > was.played))
}

// She's waiting for a date's first bore, 50 minutes before it, with its flag still to be planted.
// If she had already got that far, no time has passed.
pub spec fn stops_for_first_bore(was: Diary, now: Diary, date: Date) -> Bool {
  opaque

  tide = tides.first_on(was.year, date)
  if was.played >= (tide - tides.first_of(was.year)) * outing.length + outing.arrival {
    return now.played == was.played
  }

  now.beat() == outing.arrival
    and now.next_tide() == tide
    and now.now() == tides.time_of(tide) - 50 * calendar.minute
}

// Pressing Next tide often enough would give this very page, so it has the same strokes, score and
// triumphs.
pub spec fn could_be_skipped_to(was: Diary, now: Diary) -> Bool {
  opaque

  identical(now, after_skips(was, waits_begun(now) - waits_begun(was)))
}

// The page after Next tide has been pressed that many times.
pub spec fn after_skips(page: Diary, count: Int) -> Diary {
  if count <= 0 { return page }
  var later = after_skips(page, count - 1)
  later.skip_ahead()
  later
}

spec fn waits_begun(page: Diary) -> Int { (page.played - outing.arrival) / outing.length }

// A claim about a var that holds a Diary needs to be shown that there is one.
pub spec fn any_page() -> Diary { Diary(1) }
