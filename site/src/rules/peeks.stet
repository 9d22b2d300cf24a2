// What a peek at a bend says. It's advice on where to plant a flag, so it's about the flag's bore.
import ./calendar { Time }
import ./diary { Diary }
import ./rides { least_wave }
import ./river { Bend, Step, distance_text }
import ./tides { Tide }

pub data Peek { tide: Tide, bend: Bend }

// When the year has no bore left to flag, a peek stays with its last.
pub fn at(page: Diary, bend: Bend) -> Peek {
  claim result.bend == bend
  claim if page.next_tide() is some(flagged) { result.tide == flagged }

  Peek { tide: page.next_tide() else page.current().tide, bend }
}

pub fn Peek.time(self) -> Time { tides.time_of(@tide) }

pub fn Peek.cover(self) -> Int { river.cover(@time(), @bend) }

fn Peek.crest(self) -> Step { river.sandbank_at(@time(), @bend).crest }

// How tall the wave has to be at the crest, or none if the sand isn't bare.
fn Peek.wave_needed(self) -> Int? {
  if @cover() >= 0 { return none }

  // The sand is a centimetre lower one step beyond its crest, but a gale can take two off the wave.
  bore = rides.bore_of(@tide)
  loss = bore.height_at(@crest()) - bore.height_at(@crest() + 1)
  least_wave - @cover() + max(loss - 1, 0)
}

pub fn Peek.advice(self) -> Text {
  claim match @wave_needed() {
    some(height) => result.ends_with("She needs a wave of {height} cm to cross it.")
    none => result.ends_with("so it won't stop her.")
  }

  spec sand_at = "The sandbank at {distance_text(@crest())}"
  claim if @cover() < 0 { result.starts_with("{sand_at} stands {-@cover()} cm bare.") }
  claim if @cover() > 0 { result.starts_with("{sand_at} is {@cover()} cm under,") }

  cover = @cover()
  bank = "The sandbank at {distance_text(@crest())}"
  if @wave_needed() is some(height) {
    return "{bank} stands {-cover} cm bare. She needs a wave of {height} cm to cross it."
  }

  if cover == 0 { return "{bank} is just awash, so it won't stop her." }
  "{bank} is {cover} cm under, so it won't stop her."
}

proof fn a_smaller_wave_stops(peek: Peek, needed: Int) {
  spec bore = rides.bore_of(peek.tide)

  require peek.wave_needed() == needed and bore.height_at(peek.crest()) < needed

  claim not bore.carries_her_at(peek.crest()) or not bore.carries_her_at(peek.crest() + 1)

  river.falls_away_from_the_crest(peek.time(), peek.bend, peek.crest())
  river.falls_away_from_the_crest(peek.time(), peek.bend, peek.crest() + 1)
}

proof fn a_tall_enough_wave_carries(peek: Peek, needed: Int, step: Step) {
  spec bore = rides.bore_of(peek.tide)

  require peek.wave_needed() == needed and bore.height_at(peek.crest()) >= needed
  require river.bend_at(step) == peek.bend

  claim if step <= peek.crest() + 1 or river.bare_sand(peek.time(), step) > 0 {
    bore.carries_her_at(step)
  }

  river.falls_away_from_the_crest(peek.time(), peek.bend, step)
  if step <= peek.crest() {
    rides.wears_down(bore, step, peek.crest())
  } else {
    rides.wears_down(bore, peek.crest() + 1, step)
  }
}

// Whenever a flag can be planted, a peek's advice is true of the ride that will settle that flag.
pub proof fn is_true_of_the_flagged_ride(page: Diary, flagged: Tide, bend: Bend) {
  require page.next_tide() == flagged

  spec peek = at(page, bend)
  spec ride = rides.ride_on(flagged)
  spec wave = rides.bore_of(flagged).height_at(peek.crest())
  spec gets_to_the_bend = ride.distance >= Int(bend) * river.steps_a_bend
  spec is_stranded_here = ride.ending == :aground and river.bend_at(ride.distance) == bend
  claim if peek.wave_needed() is none { not is_stranded_here }
  claim if peek.wave_needed() is some(needed) and wave < needed { ride.distance <= peek.crest() }
  claim if peek.wave_needed() is some(needed) and wave >= needed and gets_to_the_bend {
    ride.distance > peek.crest() and not is_stranded_here
  }

  rides.peeks_can_be_trusted(flagged, bend)
  needed = peek.wave_needed() else return
  if wave < needed {
    a_smaller_wave_stops(peek, needed)
  } else if ride.distance < river.home {
    stop = ride.distance + 1
    river.is_barest_at_the_crest(peek.time(), stop)
    if river.bend_at(stop) == bend { a_tall_enough_wave_carries(peek, needed, stop) }
  }
}
