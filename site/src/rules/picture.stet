// Which ride the map shows, and the river, the flag and the guests that go with it.
import ./calendar { Time }
import ./diary { Diary }
import ./floods
import ./outing
import ./parties { Guests, Outcome }
import ./rides { Ride }
import ./river { Step }
import ./tides

// The river is drawn as it was at `river_time`. `flag` is the one that's labeled "this ride".
pub data Picture {
  ride: Ride,
  is_over: Bool,
  is_blur: Bool,
  river_time: Time,
  flag: Step?,
  guests: Guests?,
}

// When the tides go by too fast to follow, the map is a blur of the rides that are over.
pub fn of(page: Diary, is_too_fast: Bool) -> Picture {
  claim result.is_blur == (is_too_fast and page.finished().size > 0)
  claim if not result.is_blur { result.ride == page.current() }
  claim result.is_over == page.finished().has(result.ride)

  // A blur shows the latest ride that's over, so it never gives away one that can still be flagged.
  claim if result.is_blur {
    page.finished().last() == result.ride and page.next_tide() != result.ride.tide
  }

  // At any pace, the river has the flood and the sand that she met.
  spec bore = rides.bore_of(result.ride.tide)
  claim floods.rise_at(result.river_time) == bore.flood
  claim every step: Step {
    river.bare_sand(result.river_time, step) == river.bare_sand(bore.time, step)
  }

  // Once she has set off, she's shown with the flag that her ride settles.
  claim if page.next_tide() == result.ride.tide {
    result.flag is none
  } else {
    result.flag == page.flag_for(result.ride.tide)
  }

  // The guests wait until this ride has settled their party, and then take it as it went.
  spec outcomes = parties.settled(page)
  spec tide = result.ride.tide
  claim (result.guests is not none) == page.has_guests(tide)
  claim (result.guests == :cheering) == outcomes.has(Outcome { tide, is_triumph: true })
  claim (result.guests == :drooping) == outcomes.has(Outcome { tide, is_triumph: false })

  blurred = if is_too_fast { page.finished().last() } else { none }
  ride = blurred else page.current()
  is_over = blurred is not none or page.beat() >= outing.finish(ride)
  guests: Guests? = match parties.outcome_of(page, ride) {
    some(outcome) if is_over => if outcome.is_triumph { :cheering } else { :drooping }
    else => if page.has_guests(ride.tide) { :waiting } else { none }
  }

  Picture {
    ride,
    is_over,
    is_blur: blurred is not none,
    river_time: tides.time_of(ride.tide),
    flag: if page.next_tide() == ride.tide { none } else { page.flag_for(ride.tide) },
    guests,
  }
}
