// The moon keeps its real average month, and takes no notice of New Year.
import ./calendar { Time, day, hour }

// From new moon to full, or from full to new, is about 14.77 days.
pub const fortnight = 1_275_721
const first_new_moon = 2 * day + 11 * hour

// How long it has been since the moon was last new or full.
fn since_new_or_full(time: Time) -> Int { (time + fortnight - first_new_moon) % fortnight }

// How far it is to the nearest new or full moon, whether that's past or to come.
pub fn from_new_or_full(time: Time) -> Int {
  since = since_new_or_full(time)
  min(since, fortnight - since)
}

// The latest new or full moon. In the first days of year 1, that's a negative time.
pub fn last_new_or_full(time: Time) -> Int {
  claim time - fortnight < result <= time
  claim (result - first_new_moon) % fortnight == 0

  first_new_moon + (time - first_new_moon).floor_div(fortnight) * fortnight
}

pub proof fn is_no_further_than(time: Time, peak: Time) {
  require (peak - first_new_moon) % fortnight == 0
  claim from_new_or_full(time) <= (time - peak).abs()
}

// This runs from 0 at new moon, through 0.5 at full moon, and up to 1.
pub fn phase(time: Time) -> F64 {
  F64((time - first_new_moon).floor_mod(2 * fortnight)) / F64(2 * fortnight)
}

expect phase(first_new_moon) == 0.0
expect phase(first_new_moon + 3 * fortnight) == 0.5
expect from_new_or_full(first_new_moon - hour) == hour
expect from_new_or_full(first_new_moon + fortnight + day) == day
