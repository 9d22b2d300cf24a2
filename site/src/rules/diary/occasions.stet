// An occasion is a ride that a hurried calendar slows for: the year's first ride home, or one that
// has guests.
part of diary

// How long it is until the next ride that a hurried calendar slows for.
pub fn Diary.beats_to_occasion(self) -> Size? {
  (homecoming, party) = (@beats_to_homecoming(), @beats_to_party())
  min(homecoming else return party, party else return homecoming)
}

// How long it is until she sets off on the year's first ride home, unless she already has.
pub fn Diary.beats_to_homecoming(self) -> Size? {
  // The page says that it's slowing down, so that mustn't happen until it's too late to flag.
  claim if result is some(beats) {
    (@played + beats) % outing.length == outing.launch
      and @plan.get((@played + beats) / outing.length)?.ending == :home
  }

  // No ride home comes sooner.
  claim if not has_headed_home(self) {
    every ride in @plan {
      if ride.ending == :home {
        result is some(beats) and @played + beats <= launch_of(@year, ride.tide)
      }
    }
  }

  first = try @plan.find_where(ride => ride.ending == :home)
  beats = first * outing.length + outing.launch - @played
  if beats > 0 { beats } else { none }
}

// How long it is until she next sets off on a ride that has guests.
pub fn Diary.beats_to_party(self) -> Size? {
  claim if result is some(beats) {
    beats > 0
      and (@played + beats) % outing.length == outing.launch
      and @plan.get((@played + beats) / outing.length) is some(ride)
      and @has_guests(ride.tide)
  }

  // No ride with guests comes sooner.
  claim every ride in @plan {
    if @has_guests(ride.tide) and not has_begun(self, ride.tide) {
      result is some(beats) and @played + beats <= launch_of(@year, ride.tide)
    }
  }

  next = try @next_tide()
  index = try @plan.find_where(ride => ride.tide >= next and @has_guests(ride.tide))
  index * outing.length + outing.launch - @played
}
