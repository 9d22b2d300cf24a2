// Rules that take more than one call to state, and the lemma that `Diary.skip_to` needs.
part of diary

pub proof fn a_finished_page_shows_a_ride_home(diary: Diary) {
  require diary.is_over()
  claim any ride in diary.finished() { ride.distance == river.home }

  rides.every_year_has_a_ride_home(diary.year)
}

// Any page comes back whole: its year, its rides, the moment, every flag and every party.
pub proof fn reads_back(page: Diary) { claim Diary.from_text(page.to_text()) == page }

// So nobody can book or back out once they've seen how one of its rides went, or even its forecast.
pub proof fn no_party_is_bet_on_a_known_bore(was: Diary, now: Diary, tide: Tide) {
  require keeps_its_invitations(was, now)
  require tides.is_in(was.year, tide)
  require has_begun(was, tide) or tide == was.next_tide()

  spec date = tides.date_of(tide)
  claim now.parties.dates.has(date) == was.parties.dates.has(date)

  tides.dates_count_from_new_year(was.year, tide)

  // Even the next bore is within two tides of her watch, which is far less than a week.
  prove tides.time_of(tide) <= was.now() + 2 * tides.interval
}

// Playing up to an occasion stops as she sets off, and playing no further than that passes none.
pub proof fn misses_no_occasion(was: Diary, now: Diary) {
  require only_plays_on(was, now)
  require if was.beats_to_occasion() is some(beats) { beats_between(was, now) <= beats }

  spec is_there = was.beats_to_occasion() is some(beats) and beats_between(was, now) == beats
  spec ride = now.current()
  claim if is_there {
    now.beat() == outing.launch and (ride.ending == :home or now.has_guests(ride.tide))
  }

  claim if has_headed_home(now) and not has_headed_home(was) { is_there and ride.ending == :home }
  claim every tide: Tide {
    if has_headed_for_a_party(now, tide) and not has_headed_for_a_party(was, tide) {
      is_there and ride.tide == tide
    }
  }

  prove every tide: Tide {
    if has_headed_for_a_party(now, tide) and not has_headed_for_a_party(was, tide) {
      is_there and ride.tide == tide
    }
  } by {
    if has_headed_for_a_party(now, tide) and not has_headed_for_a_party(was, tide) {
      spec i = tide - tides.first_of(was.year)
      prove was.plan[i].tide == tide and was.has_guests(tide)
    }
  }
}

proof fn skips_from_wait_to_wait(page: Diary, count: Int) {
  spec played = (waits_begun(page) + count) * outing.length + outing.arrival

  require count >= 1 and played <= page.last_beat()

  claim only_plays_on(page, after_skips(page, count)) and after_skips(page, count).played == played

  if count > 1 { skips_from_wait_to_wait(page, count - 1) }
}
