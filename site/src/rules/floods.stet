// The river floods for a week in each of January, February and December.
import ./calendar { Time, day, year_length }
import ./dice

pub const duration = 7 * day
const floods_a_year = 3

// Even the edge of a flood lifts the river by this many centimetres.
const least_rise = 20

// Floods are numbered from the first of year 1. This is when one begins, counted from its New Year.
fn start(flood: Int) -> Int {
  earliest = match flood % floods_a_year {
    0 => 9
    1 => 36
    else => 340
  }

  (earliest + dice.roll(:flood_day, flood, 0, 12)) * day
}

// The flood that's running, or else one that's still to come. `elapsed` is 0 until it begins.
pub data Progress { flood: Int, elapsed: Int }
  where 0 <= flood <= 100_000 and 0 <= elapsed < duration

pub fn progress_at(time: Time) -> Progress {
  since_new_year = time % year_length
  january = time / year_length * floods_a_year
  flood = if since_new_year < 36 * day {
    january
  } else if since_new_year < 340 * day {
    january + 1
  } else {
    january + 2
  }

  elapsed = since_new_year - start(flood)
  if elapsed >= duration { return Progress { flood: flood + 1, elapsed: 0 } }
  Progress { flood, elapsed: max(elapsed, 0) }
}

// How many centimetres of flood water are coming down the river.
pub fn rise_at(time: Time) -> Int {
  claim 0 <= result <= 140
  claim (result > 0) == (progress_at(time).elapsed > 0)

  // There are no floods from the first of March to the last of November.
  claim if 59 <= calendar.day_of_year(time) < 334 { result == 0 }

  Progress { flood, elapsed } = progress_at(time)
  if elapsed == 0 { return 0 }
  from_edge = min(elapsed, duration - elapsed)
  least_rise + dice.roll(:flood_peak, flood, 60, 120) * from_edge / (duration / 2)
}
