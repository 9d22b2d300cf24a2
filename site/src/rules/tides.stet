// When each bore comes, and how tall it is.
import ./calendar { Date, Time, Year, day, hour, last_year, minute, new_year, year_length }
import ./moon { fortnight }

// Half a lunar day, which is 12 hours and 25 minutes.
pub const interval = 44_714
const first_bore = 9 * hour + 40 * minute

// These are noon on 20 March and the start of 23 September, counted from New Year.
pub const march_equinox = 78 * day + 12 * hour
pub const september_equinox = 265 * day
const equinox_to_solstice = 94 * day

// Heights are in centimetres.
const neap_height = 40
const moon_lift = 114
const equinox_lift = 52
pub const great_height = 200

// Tides are numbered from the first of year 1, and the count runs on from year to year.
pub type Tide = Int where 0 <= it <= last_year * year_length / interval + 100

// When the bore passes the slipway.
pub fn time_of(tide: Tide) -> Time { first_bore + tide * interval }

pub fn date_of(tide: Tide) -> Date { calendar.day_of_year(time_of(tide)) }

pub fn is_last_of_its_date(tide: Tide) -> Bool { time_of(tide) % day + interval >= day }

// The first bore that comes at this time or after it.
fn first_from(time: Time) -> Tide {
  require time <= last_year * year_length
  claim time <= time_of(result) < time + interval

  (time - first_bore + interval - 1) / interval
}

pub fn first_of(year: Year) -> Tide { first_from(new_year(year)) }

pub fn count_in(year: Year) -> Int {
  claim 705 <= result <= 706

  first_from(new_year(year) + year_length) - first_of(year)
}

// A date's first bore. Every date has one.
pub fn first_on(year: Year, date: Date) -> Tide {
  claim is_in(year, result) and day_of(result) == (year - 1) * 365 + date
  claim every earlier: Tide { earlier >= result or day_of(earlier) < day_of(result) }

  first_from(new_year(year) + date * day)
}

// When each of a date's bores comes.
pub fn times_on(year: Year, date: Date) -> List<Time> {
  claim every time: Time {
    result.has(time)
      == ((time - first_bore) % interval == 0 and time / day == (year - 1) * 365 + date)
  }

  first = first_on(year, date)
  if is_last_of_its_date(first) { [time_of(first)] } else { [time_of(first), time_of(first + 1)] }
}

// How far it is to the nearest equinox, which in late December is next year's.
pub fn from_equinox(time: Time) -> Int {
  since_new_year = time % year_length
  from_march = (since_new_year - march_equinox).abs()
  min(min(from_march, year_length - from_march), (since_new_year - september_equinox).abs())
}

// How well the sun and moon pull together, in thousandths. It's an arch that's round at new and
// full moon and comes to a point at the half moons, and that's what scallops the fringe.
fn pull(time: Time) -> Int {
  claim 0 <= result <= 1000

  astray = moon.from_new_or_full(time) * 2000 / fortnight
  1000 - astray * astray / 1000
}

// What a perfect pull would add to the bore at this time of year.
fn lift(time: Time) -> Int {
  claim moon_lift <= result <= moon_lift + equinox_lift

  moon_lift + equinox_lift * (equinox_to_solstice - from_equinox(time)) / equinox_to_solstice
}

// The bore's height at the slipway, in centimetres.
pub fn height_of(tide: Tide) -> Int {
  claim 40 <= result <= 206

  neap_height + pull(time_of(tide)) * lift(time_of(tide)) / 1000
}

// The bore that's closest to the new or full moon that's closest to an equinox.
fn equinox_tide(year: Year, equinox: Int) -> Tide {
  require equinox == march_equinox or equinox == september_equinox
  claim first_of(year) <= result < first_of(year) + count_in(year)
  claim (time_of(result) % year_length - equinox).abs() <= 8 * day
  claim moon.from_new_or_full(time_of(result)) <= interval / 2

  peak = moon.last_new_or_full(new_year(year) + equinox + fortnight / 2)
  tide = first_from(peak - interval / 2)
  proof calendar.counts_from_new_year(time_of(tide), year)
  proof moon.is_no_further_than(time_of(tide), peak)
  tide
}

pub fn harvest_tide(year: Year) -> Tide { equinox_tide(year, september_equinox) }

// The new and full moons that go with a year's first bores. Each belongs to the bore that's nearest
// to it, even across New Year, so none falls between two pages.
pub fn moons_of(year: Year, bore_count: Int) -> List<Time> {
  require 0 <= bore_count <= 706
  claim every time: Time {
    spec nearest_bore = (time - first_bore + interval / 2).floor_div(interval)
    result.has(time)
      == (moon.from_new_or_full(time) == 0 and 0 <= nearest_bore - first_of(year) < bore_count)
  }

  from = time_of(first_of(year)) - interval / 2
  moon.new_and_full_between(from, from + bore_count * interval)
}

// A year's page has every bore that comes in that year, and no other.
pub proof fn belongs_to_its_year(tide: Tide, year: Year) {
  claim (first_of(year) <= tide < first_of(year) + count_in(year))
    == (new_year(year) <= time_of(tide) < new_year(year) + 365 * day)
}

pub spec fn is_in(year: Year, tide: Tide) -> Bool { 0 <= tide - first_of(year) < count_in(year) }

// Days are counted from the first of year 1.
pub spec fn day_of(tide: Tide) -> Int { time_of(tide) / day }

pub proof fn dates_count_from_new_year(year: Year, tide: Tide) {
  claim is_in(year, tide) == (0 <= day_of(tide) - (year - 1) * 365 < 365)
  claim if is_in(year, tide) { date_of(tide) == day_of(tide) - (year - 1) * 365 }

  if is_in(year, tide) { calendar.counts_from_new_year(time_of(tide), year) }
}

pub proof fn no_day_has_three(tide: Tide, later: Tide) {
  require tide < later
  claim day_of(tide) <= day_of(later)
  claim (day_of(tide) == day_of(later)) == (later == tide + 1 and not is_last_of_its_date(tide))
}

pub proof fn comes_twice_a_day(tide: Tide, next: Tide) {
  require next == tide + 1
  claim 12 * hour + 25 * minute <= time_of(next) - time_of(tide) <= 12 * hour + 26 * minute
}

pub proof fn comes_later_each_day(today: Tide, tomorrow: Tide) {
  require tomorrow == today + 2
  claim day + 50 * minute <= time_of(tomorrow) - time_of(today) <= day + 51 * minute
}

// Whatever their seasons, a bore within two days of a new or full moon is taller than one that's
// within two days of a half moon.
pub proof fn swells_with_the_moon(spring: Tide, neap: Tide) {
  require moon.from_new_or_full(time_of(spring)) <= 2 * day
  require moon.from_new_or_full(time_of(neap)) >= fortnight / 2 - 2 * day
  claim height_of(spring) > height_of(neap)
}

// The same holds for someone who goes by the moon that they see.
pub proof fn swells_with_the_drawn_moon(spring: Tide, neap: Tide) {
  require moon.seems_from_new_or_full(moon.phase(time_of(spring))) <= F64(2 * day)
  require moon.seems_from_new_or_full(moon.phase(time_of(neap))) >= F64(fortnight - 4 * day) / 2.0
  claim height_of(spring) > height_of(neap)

  moon.is_one_moon(time_of(spring))
  moon.is_one_moon(time_of(neap))
  swells_with_the_moon(spring, neap)
}

// Every year has a two-metre bore, and none comes more than twelve days from an equinox.
pub proof fn is_greatest_near_an_equinox(year: Year, tide: Tide) {
  claim height_of(harvest_tide(year)) >= great_height
  claim if height_of(tide) >= great_height { from_equinox(time_of(tide)) <= 12 * day }
}

// Every year has a two-metre bore between 12 and 28 March, and another between 15 September and
// 1 October. These are given as dates, so that they don't rely on where the code puts the
// equinoxes.
pub proof fn is_great_at_both_equinoxes(year: Year) {
  spec (spring, autumn) = (equinox_tide(year, march_equinox), harvest_tide(year))
  claim height_of(spring) >= 200 and 70 <= calendar.day_of_year(time_of(spring)) <= 86
  claim height_of(autumn) >= 200 and 257 <= calendar.day_of_year(time_of(autumn)) <= 273
}

// A two-metre bore only ever comes from 8 March to 1 April, or from 11 September to 5 October.
pub proof fn is_great_in_no_other_season(tide: Tide) {
  require height_of(tide) >= 200
  claim calendar.day_of_year(time_of(tide)) is 66..=90 | 253..=277
}
