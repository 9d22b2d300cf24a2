// The notebook's calendar. Every year has 365 days, and the clocks never change.

pub const minute = 60
pub const hour = 60 * minute
pub const day = 24 * hour
pub const year_length = 365 * day
pub const last_year = 9999

pub type Year = Int where 1 <= it <= last_year

// Seconds since the midnight that began year 1. There's a spare year, for looking ahead.
pub type Time = Int where 0 <= it <= (last_year + 1) * year_length

// A day of a year. The first of January is day 0.
pub type Date = Int where 0 <= it < 365

pub type Season = winter | spring | summer | autumn

pub table Month | title: Str  | first_day: Int | season: Season {
  january       | "January"   | 0              | :winter
  february      | "February"  | 31             | :winter
  march         | "March"     | 59             | :spring
  april         | "April"     | 90             | :spring
  may           | "May"       | 120            | :spring
  june          | "June"      | 151            | :summer
  july          | "July"      | 181            | :summer
  august        | "August"    | 212            | :summer
  september     | "September" | 243            | :autumn
  october       | "October"   | 273            | :autumn
  november      | "November"  | 304            | :autumn
  december      | "December"  | 334            | :winter
}

pub fn Month.short_title(self) -> Text { @title.first_bytes(3) }

pub fn Month.dates(self) -> List<Date> {
  end = Month.all.get(Int(self) + 1)?.first_day else 365
  List.filled_by(end - @first_day, days => Date(@first_day + days))
}

pub fn new_year(year: Year) -> Time { (year - 1) * year_length }

pub proof fn counts_from_new_year(time: Time, year: Year) {
  require new_year(year) <= time < new_year(year) + year_length
  claim time % year_length == time - new_year(year)
}

pub fn day_of_year(time: Time) -> Date { time % year_length / day }

pub fn month_at(time: Time) -> Month {
  Month.all.last_where(month => month.first_day <= day_of_year(time))
    else panic("January begins on day 0")
}

pub fn month_of(date: Date) -> Month { month_at(date * day) }

// Gives a date such as "21 March".
pub fn date_text(time: Time) -> Text {
  month = month_at(time)
  "{day_of_year(time) - month.first_day + 1} {month.title}"
}

pub fn date_name(date: Date) -> Text { date_text(date * day) }

// Gives a time of day such as "08:05".
pub fn clock_text(time: Time) -> Text {
  "{(time % day / hour).zero_pad(2)}:{(time % hour / minute).zero_pad(2)}"
}

expect date_text(0) == "1 January"
expect date_text(59 * day - 1) == "28 February"
expect date_text(59 * day) == "1 March"
expect date_text(year_length - 1) == "31 December"
expect date_text(new_year(5) + 265 * day) == "23 September"
expect clock_text(3 * day + 8 * hour + 5 * minute + 59) == "08:05"
