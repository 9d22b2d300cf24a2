// What the almanac prints in each date's square.
import ./calendar { Date, Time, Year, day }
import ./insights { Insight }
import ./moon
import ./rides
import ./tides
import ./weather

pub type Moon = new | full

pub data Square { date: Date, bores: List<Time>, moon: Moon?, is_equinox: Bool }

// It only marks what she has noticed in the margin.
pub fn of(year: Year, date: Date, insight: Insight) -> Square {
  claim result.date == date and result.bores == tides.times_on(year, date)
  claim (result.moon is not none)
    == (insight.rides >= 91 and any time: Time {
      time / day == (year - 1) * 365 + date and moon.from_new_or_full(time) == 0
    })

  // These are 20 March and 23 September.
  claim result.is_equinox == (insight.rides >= 190 and date is 78 | 265)

  claim never uses tides.height_of
  claim never uses weather.wind_at
  claim never uses rides.ride_on

  midnight = calendar.new_year(year) + date * day
  peak = moon.new_and_full_between(midnight, midnight + day).first()
  Square {
    date,
    bores: tides.times_on(year, date),
    moon: if insight.includes(:moon) and peak is some(time) {
      if moon.is_full(time) { :full } else { :new }
    } else {
      none
    },
    is_equinox: insight.includes(:equinox)
      and (date == tides.march_equinox / day or date == tides.september_equinox / day),
  }
}
