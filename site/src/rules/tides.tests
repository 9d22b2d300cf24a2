import ./calendar { Month, Year, clock_text, date_text, month_at }

fn when(tide: Tide) -> Text { "{date_text(time_of(tide))} {clock_text(time_of(tide))}" }

fn tallest_in(year: Year, month: Month) -> Int {
  var tallest = 0
  for tide in first_of(year)..first_of(year) + count_in(year) {
    if month_at(time_of(tide)) == month { tallest = max(tallest, height_of(tide)) }
  }

  tallest
}

test "the bore comes twice a day, and fifty minutes later tomorrow" {
  expect when(0) == "1 January 09:40"
  expect when(1) == "1 January 22:05"
  expect when(2) == "2 January 10:30"
}

test "each tide belongs to one year" (year: Year) {
  expect date_text(time_of(first_of(year))) == "1 January"
  expect date_text(time_of(first_of(year) + count_in(year) - 1)) == "31 December"
  if year > 1 {
    expect first_of(year - 1) + count_in(year - 1) == first_of(year)
  }
}

test "both equinoxes bring far bigger bores than the solstices" (year: Year) {
  expect min(tallest_in(year, :march), tallest_in(year, :september)) >= 200
  expect max(tallest_in(year, :june), tallest_in(year, :december)) <= 170
}

test "a moon late on New Year's Eve goes on the new page, if that has the nearer bore" {
  eve = moons_of(347, count_in(347))[0]
  expect date_text(eve) == "31 December"
  expect moons_of(346, count_in(346)).last() == eve - fortnight
}
