// How far she gets. A ride depends on nothing but the number of its tide.
import ./calendar { Time, Year, day }
import ./floods
import ./moon
import ./river { Step, home }
import ./tides { Tide }
import ./weather { Wind }

// She needs this many centimetres of wave under the board.
pub const least_wave = 20

// On a quiet day, the wave loses this many millimetres of height in each kilometre.
const friction = 90

// One wave, and what it's up against. `height` and `flood` are in centimetres.
pub data Bore { time: Time, height: Int, wind: Wind, flood: Int }
  where 40 <= height <= 206 and 0 <= flood <= 140

pub fn bore_of(tide: Tide) -> Bore {
  // What's proved of the tides is true of the wave that she rides.
  claim result.time == tides.time_of(tide) and result.height == tides.height_of(tide)

  time = tides.time_of(tide)
  Bore {
    time,
    height: tides.height_of(tide),
    wind: weather.wind_at(time),
    flood: floods.rise_at(time),
  }
}

fn Bore.flood_drag(self) -> Int { (@flood + 1) / 2 }

// The millimetres that this wave loses in each kilometre.
pub fn Bore.drag(self) -> Int { friction + @wind.drag + @flood_drag() }

pub fn Bore.height_at(self, step: Step) -> Int { @height - @drag() * step / 100 }

// A wave never grows, and never loses more than two centimetres in a step.
pub proof fn wears_down(bore: Bore, step: Step, later: Step) {
  require step <= later
  claim 0 <= bore.height_at(step) - bore.height_at(later) <= 2 * (later - step)
}

// Where the sand is bare, the wave has to cover it and still have enough left to float her.
pub fn Bore.carries_her_at(self, step: Step) -> Bool {
  @height_at(step) - river.bare_sand(@time, step) >= least_wave
}

pub table Ending | label: Str {
  faded          | "faded"
  aground        | "ran aground"
  blown_flat     | "blown flat"
  flooded_out    | "flooded out"
  home           | "home!"
}

pub data Ride { key tide: Tide, distance: Step, ending: Ending }
  where (ending == :home) == (distance == home)

// What stops the wave from carrying her to `step`.
fn Bore.obstacle_at(self, step: Step) -> Ending {
  if @height_at(step) >= least_wave { return :aground }
  if @flood > 0 and @flood_drag() >= @wind.drag { return :flooded_out }
  if @wind.drag > 0 { :blown_flat } else { :faded }
}

// What someone on the bank would see, if a ride ended for the reason that it gives.
spec fn can_be_seen(ride: Ride, bore: Bore) -> Bool {
  if ride.distance == home { return ride.ending == :home }
  is_spent = bore.height_at(ride.distance + 1) < least_wave
  match ride.ending {
    :faded => is_spent and bore.flood == 0 and bore.wind is :still | :following
    :aground => not is_spent and river.bare_sand(bore.time, ride.distance + 1) > 0
    :blown_flat => is_spent and bore.wind is :headwind | :gale
    :flooded_out => is_spent and bore.flood > 0
    :home => false
  }
}

pub fn ride_on(tide: Tide) -> Ride {
  claim result.tide == tide
  claim can_be_seen(result, bore_of(tide))

  // She goes as far as the wave will carry her, and no further.
  claim every step in 1..=result.distance { bore_of(tide).carries_her_at(step) }
  claim result.distance == home or not bore_of(tide).carries_her_at(result.distance + 1)

  // No ride is so short that it would leave no stroke.
  claim result.distance > 0

  bore = bore_of(tide)
  for step in 1..=home {
    if not bore.carries_her_at(step) {
      return Ride { tide, distance: step - 1, ending: bore.obstacle_at(step) }
    }
  }

  Ride { tide, distance: home, ending: :home }
}

// The claims above share `carries_her_at` with the code. These go by the forecast's figures alone,
// and say that someone who does its sum can tell where she'll sink, unless there's sand in the way.
pub proof fn follows_the_forecast(tide: Tide) {
  spec bore = bore_of(tide)
  spec ride = ride_on(tide)
  claim if bore.wind == :still and bore.flood == 0 { bore.drag() == 90 }
  claim if bore.wind is :headwind | :gale or bore.flood > 0 { bore.drag() > 90 }

  // Heights are rounded up, so a wave counts as 20 cm until it's down to 19.
  claim bore.drag() * ride.distance < 100 * (bore.height - 19)
  claim if ride.ending is not :aground | :home {
    bore.drag() * (ride.distance + 1) >= 100 * (bore.height - 19)
  }
}

// No weather or sand can hide the fringe's scallops. A ride within two days of a new or full moon
// is over 6 km, and one within half a day of a half moon is under 5.
pub proof fn draws_the_moon(tide: Tide) {
  spec astray = moon.from_new_or_full(tides.time_of(tide))
  claim if astray <= 2 * day { ride_on(tide).distance > 60 }
  claim if astray >= (moon.fortnight - day) / 2 { ride_on(tide).distance < 50 }
}

// The harvest tide is ridden by the same rules as any other, wherever the floods have left the
// sand.
pub proof fn every_year_has_a_ride_home(year: Year) {
  claim ride_on(tides.harvest_tide(year)).ending == :home
}

// A peek never misleads. She doesn't cross a sandbank on a smaller wave than it says she needs, and
// doesn't run aground at a bend where it says that the sand is covered.
pub proof fn peeks_can_be_trusted(tide: Tide, bend: river.Bend) {
  spec bore = bore_of(tide)
  spec ride = ride_on(tide)
  spec crest = river.sandbank_at(bore.time, bend).crest
  spec cover = river.cover(bore.time, bend)
  claim if ride.distance >= crest { bore.height_at(crest) >= 20 + max(0, -cover) }
  claim if ride.ending == :aground and river.bend_at(ride.distance) == bend { cover < 0 }

  river.is_barest_at_the_crest(bore.time, crest)
  if ride.distance < home { river.is_barest_at_the_crest(bore.time, ride.distance + 1) }
}
