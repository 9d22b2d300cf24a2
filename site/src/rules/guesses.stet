// How well the flags did.
import ./diary { Diary }
import ./rides { Ride }
import ./river { Step, distance_text, home }

// A flag counts as a hit if it's within this many steps of where the ride ended.
const near_enough = 5

pub data Guess { flag: Step, ride: Ride }

pub fn Guess.miss(self) -> Step { (@flag - @ride.distance).abs() }

pub fn Guess.is_hit(self) -> Bool {
  claim result == (@ride.distance - 5 <= @flag <= @ride.distance + 5)

  @miss() <= near_enough
}

// The flags whose rides are over, oldest first.
pub fn settled(page: Diary) -> List<Guess> {
  claim every guess in result {
    page.finished().has(guess.ride) and page.flag_for(guess.ride.tide) == guess.flag
  }

  claim every ride in page.finished() {
    if page.flag_for(ride.tide) is some(flag) { result.has(Guess { flag, ride }) }
  }

  claim result.size == page.finished().count(ride => page.flag_for(ride.tide) is not none)

  page.finished().filter_map(ride => page.flag_for(ride.tide).map(flag => Guess { flag, ride }))
}

pub fn Guess.verdict(self) -> Text {
  outcome = if @ride.distance == home {
    "She got home"
  } else {
    "She rode {distance_text(@ride.distance)}"
  }

  if @miss() == 0 { return "{outcome}, right to your flag!" }
  side = if @ride.distance > @flag { "past" } else { "short of" }
  "{outcome}, {distance_text(@miss())} {side} your flag."
}

pub fn score_text(guesses: [Guess]) -> Text {
  hits = guesses.count(guess => guess.is_hit())
  "Within {distance_text(near_enough)}: {hits} of {guesses.size.with_noun("flag", "flags")}."
}

test "a flag is a hit up to half a kilometre either way" {
  ride = Ride { tide: 0, distance: 100, ending: :faded }
  guesses = [94, 95, 100, 105, 106].map(flag => Guess { flag, ride })
  expect guesses.map(guess => guess.is_hit()) == [false, true, true, true, false]
  expect guesses[0].verdict() == "She rode 10.0 km, 0.6 km past your flag."
  expect guesses[2].verdict() == "She rode 10.0 km, right to your flag!"
  expect guesses[3].verdict() == "She rode 10.0 km, 0.5 km short of your flag."
}
