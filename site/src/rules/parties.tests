import random
import ./calendar { day }
import ./outing

// Of the bores on a date, it's the first to get home, or else the last.
fn deciding_ride(year_of_rides: [Ride], date: Date) -> Ride {
  that_day = year_of_rides.filter(ride => tides.time_of(ride.tide) / day % 365 == date)
  that_day.first_where(ride => ride.distance == 200) else that_day[that_day.size - 1]
}

test "parties agree with a plain model, while they're booked, called off, played and read back at random" {
  set_time_limit(120s)
  year = each(1, 2, 3, 9999)
  var dice = random.new(u64(year * 10 + each(0..5)))
  first = tides.first_of(year)
  year_of_rides = List.filled_by(tides.count_in(year), i => ride_on(first + i))
  var page = Diary(year), booked = List<Date>()
  while not page.is_over() {
    today = page.now() / day % 365
    date = Date((today - 3 + dice.below(20)).clamp(0, 364))
    match dice.below(12) {
      0 => {
        may = date - today >= 7
          and booked.size < 3
          and booked.all(other => (other - date).abs() >= 7)
        expect (page.book_party(date) is none) == may
        if may { booked.push(date) }
      }
      1..=5 => {
        may = booked.has(date) and date - today >= 7
        expect (page.call_off_party(date) is none) == may
        if may { booked.retain(other => other != date) }
      }
      6 if dice.below(20) == 0 =>
        page = Diary.from_text(page.to_text()) else panic("it's unreadable")
      7 | 8 => page.skip_ahead()
      else => page.play(dice.below(60_000))
    }

    dates = booked.sorted()
    over = dates
      .map(party => deciding_ride(year_of_rides, party))
      .filter(ride => ride.tide < first + page.finished_count())
    expect page.parties.dates == booked and next(page) == dates.get(over.size)
    expect settled(page)
      == over.map(ride => Outcome { tide: ride.tide, is_triumph: ride.distance == 200 })
  }
}

test "a party on New Year's Eve is settled on its own page, however late its last bore" {
  var page = Diary(each(1..=12))
  expect page.book_party(364) is none
  page.play(706 * outing.length)
  last = tides.first_of(page.year + 1) - 1
  expect settled(page) == [Outcome { tide: last, is_triumph: false }] and next(page) is none
}
