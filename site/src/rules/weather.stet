// The wind, which helps or hinders the wave, and the sky, which is only for looking at.
import ./calendar { Season, Time, day, hour, month_at, year_length }
import ./dice
import ./floods
import ./tides { september_equinox }

// The weather changes after this long.
const spell = 38 * hour

// `drag` is how many more millimetres of height the wave loses in each kilometre.
pub table Wind | label: Str              | drag: Int {
  following    | "Sea breeze behind her" | -2
  still        | "No wind"               | 0
  headwind     | "Headwind"              | 7
  gale         | "Gale in her face"      | 30
}

pub type Sky = clear | cloudy | rain | snow

// For eight days each side of the September equinox, the wind never blows against her. The
// villagers call it the harvest calm.
pub fn is_harvest_calm(time: Time) -> Bool {
  (time % year_length - september_equinox).abs() <= 8 * day
}

table wind_for(season: Season, roll: Int) -> Wind {
  _                  | 1..=4   => :following
  :winter or :autumn | 20      => :gale
  :summer            | 5..=18  => :still
  _                  | 17..=20 => :headwind
  _                  | _       => :still
}

table sky_for(season: Season, roll: Int) -> Sky {
  :winter | 1..=4  => :snow
  :summer | 2..=16 => :clear
  _       | 1..=5  => :rain
  _       | 6..=14 => :clear
  _       | _      => :cloudy
}

pub fn wind_at(time: Time) -> Wind {
  claim if is_harvest_calm(time) { result.drag <= 0 }

  wind = wind_for(month_at(time).season, dice.roll(:wind, time / spell, 1, 20))
  if is_harvest_calm(time) and wind.drag > 0 { :still } else { wind }
}

pub fn sky_at(time: Time) -> Sky {
  is_river_rising = 0 < floods.progress_at(time).elapsed < floods.duration / 2
  if is_river_rising { return :rain }
  sky_for(month_at(time).season, dice.roll(:sky, time / spell, 1, 20))
}

test "it only snows in winter" (time: Time) {
  if sky_at(time) == :snow { expect month_at(time).season == :winter }
}
