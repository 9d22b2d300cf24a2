// How the parties went. None of this is kept, since it follows from the dates and the finished
// rides.
import ./calendar { Date }
import ./diary { Diary }
import ./rides { Ride, ride_on }
import ./tides { Tide, date_of }

// `tide` is that of the ride that settled the party.
pub data Outcome { tide: Tide, is_triumph: Bool }

pub type Guests = waiting | cheering | drooping

// What a ride does to a party, once it's over.
pub fn outcome_of(page: Diary, ride: Ride) -> Outcome? {
  is_triumph = ride.ending == :home
  if page.has_guests(ride.tide) and (is_triumph or tides.is_last_of_its_date(ride.tide)) {
    Outcome { tide: ride.tide, is_triumph }
  } else {
    none
  }
}

// The parties that are over, oldest first.
pub fn settled(page: Diary) -> List<Outcome> {
  page.finished().filter_map(ride => outcome_of(page, ride))
}

spec fn is_settled(page: Diary, date: Date) -> Bool {
  any outcome in settled(page) { date_of(outcome.tide) == date }
}

// The earliest party that isn't settled.
pub fn next(page: Diary) -> Date? {
  claim if result is some(date) { page.parties.dates.has(date) and not is_settled(page, date) }
  claim every date in page.parties.dates {
    is_settled(page, date) or (result is some(earliest) and earliest <= date)
  }

  over = settled(page)
  page.parties.dates.filter(date => over.all(outcome => date_of(outcome.tide) != date)).min()
}

pub fn score_text(outcomes: [Outcome]) -> Text {
  triumphs = outcomes.count(outcome => outcome.is_triumph)
  "Triumphs: {triumphs} of {outcomes.size.with_noun("party", "parties")}."
}
