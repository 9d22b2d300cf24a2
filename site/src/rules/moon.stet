// The moon keeps its real average month, and takes no notice of New Year.
import ./calendar { Time, day, hour }

// From new moon to full, or from full to new, is about 14.77 days.
pub const fortnight = 1_275_721
const first_new_moon = 2 * day + 11 * hour

// How long it has been since the moon was last new or full.
fn since_new_or_full(time: Time) -> Int { (time + fortnight - first_new_moon) % fortnight }

// How far it is to the nearest new or full moon, whether that's past or to come.
pub fn from_new_or_full(time: Time) -> Int {
  since = since_new_or_full(time)
  min(since, fortnight - since)
}

// The latest new or full moon. In the first days of year 1, that's a negative time.
pub fn last_new_or_full(time: Time) -> Int {
  claim time - fortnight < result <= time
  claim (result - first_new_moon) % fortnight == 0

  first_new_moon + (time - first_new_moon).floor_div(fortnight) * fortnight
}

// Every new and full moon from one time up to, but not including, another.
pub fn new_and_full_between(from: Time, to: Time) -> List<Time> {
  claim every time: Time {
    result.has(time) == (from <= time < to and from_new_or_full(time) == 0)
  }

  var found = List<Time>()
  var next = last_new_or_full(from)
  while next < to {
    invariant (next - first_new_moon) % fortnight == 0

    if next >= from { found.push(next) }
    next += fortnight
  }

  found
}

pub proof fn is_no_further_than(time: Time, peak: Time) {
  require (peak - first_new_moon) % fortnight == 0
  claim from_new_or_full(time) <= (time - peak).abs()
}

// How long it has been since the moon was new.
fn age(time: Time) -> Int { (time - first_new_moon).floor_mod(2 * fortnight) }

pub fn is_full(time: Time) -> Bool { age(time) == fortnight }

// This runs from 0 at new moon, through 0.5 at full moon, and up to 1.
pub fn phase(time: Time) -> F64 { F64(age(time)) / F64(2 * fortnight) }

// How many seconds from new or full someone would judge the moon to be, by its drawing alone.
pub spec fn seems_from_new_or_full(drawn: F64) -> F64 {
  min(min(drawn, 1.0 - drawn), (drawn - 0.5).abs()) * F64(2 * fortnight)
}

// The moon that's drawn is the one that raises the tides.
pub proof fn is_one_moon(time: Time) {
  claim 0.0 <= phase(time) < 1.0
  claim (seems_from_new_or_full(phase(time)) - F64(from_new_or_full(time))).abs() <= 0.001

  rounding_is_slight(age(time), from_new_or_full(time))
}

proof fn rounding_is_slight(seconds_old: Int, astray: Int) {
  require 0 <= seconds_old < 2 * fortnight and 0 <= astray <= fortnight
  require astray
    == min(min(seconds_old, 2 * fortnight - seconds_old), (seconds_old - fortnight).abs())

  spec drawn = F64(seconds_old) / F64(2 * fortnight)
  claim (seems_from_new_or_full(drawn) - F64(astray)).abs() <= 0.001
}

expect phase(first_new_moon) == 0.0
expect phase(first_new_moon + 3 * fortnight) == 0.5
expect from_new_or_full(first_new_moon - hour) == hour
expect from_new_or_full(first_new_moon + fortnight + day) == day
