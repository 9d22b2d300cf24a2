// Which dates can have a party.
import ./calendar { Date }

pub const most = 3

// A party needs this many days of notice, and as many between it and any other.
pub const week = 7

pub type Refusal = past | too_soon | all_used | too_near(Date) | too_late | not_booked

// One year's parties, in the order that they were booked.
pub type Bookings { pub readonly dates: List<Date> }
  claim could_be_booked(@dates)

// Three at most, none before 8 January, and each at least seven days from the others.
spec fn could_be_booked(dates: [Date]) -> Bool {
  dates.size <= 3 and every later in 0..dates.size {
    dates[later] >= 7 and every earlier in 0..later { (dates[later] - dates[earlier]).abs() >= 7 }
  }
}

pub fn Bookings.new() -> Bookings { Bookings { dates: [] } }

// Gives the reason, if it's refused.
pub fn Bookings.add(edit self, date: Date, today: Date) -> Refusal? {
  spec was = old @dates
  claim (result is none)
    == (date - today >= 7 and was.size < 3 and every other in was { (date - other).abs() >= 7 })
  claim @dates == if result is none { was + [date] } else { was }

  // The reason is true.
  claim if result is some(reason) {
    match reason {
      :past => date < today
      :too_soon => 0 <= date - today < 7
      :all_used => was.size == 3
      :too_near(other) => was.has(other) and (date - other).abs() < 7
      else => false
    }
  }

  if date < today { return :past }
  if date - today < week { return :too_soon }
  if @dates.size == most { return :all_used }
  if @dates.first_where(other => (date - other).abs() < week) is some(near) {
    return :too_near(near)
  }

  @dates.push(date)
  none
}

pub fn Bookings.remove(edit self, date: Date, today: Date) -> Refusal? {
  spec was = old @dates
  claim (result is none) == (was.has(date) and date - today >= 7)
  claim if result is none {
    @dates.size == was.size - 1
      and every other: Date { @dates.has(other) == (was.has(other) and other != date) }
  } else {
    @dates == was and result == if was.has(date) { Refusal.too_late } else { Refusal.not_booked }
  }

  position = @dates.find(date) else return :not_booked
  if date - today < week { return :too_late }
  _ = @dates.remove(position)
  none
}

// Whatever parties a year can come to have could all have been booked on its first day.
pub fn Bookings.of_dates(dates: [Date]) -> Bookings? {
  claim if result is some(booked) { booked.dates == dates } else { not could_be_booked(dates) }

  var booked = Bookings()
  for date in dates {
    if booked.add(date, 0) is not none { return none }
  }

  booked
}
