// One tide as it's shown: she cycles down, waits, rides, sinks and walks home. Each outing lasts
// the same number of beats, and the clock runs fast through the dull parts.
import ./calendar { minute }
import ./rides { Ride }
import ./river { home }
import ./tides

pub const length = 36_000
pub const arrival = 4_000
pub const launch = 9_000
pub const beats_a_step = 80
const ending_length = 4_500
const bedtime = 35_000

// The bore travels at 12 km an hour.
const seconds_a_step = 30
const head_start = 90 * minute

pub type Beat = Int where 0 <= it < length

pub type Stage = cycling | waiting | riding | sinking | trudging | celebrating | resting

// `progress` runs from 0 to 1 through the stage.
pub data Scene { stage: Stage, progress: F64 }

// The beat on which a ride is over.
pub fn finish(ride: Ride) -> Beat { launch + ride.distance * beats_a_step }

fn part(stage: Stage, beat: Beat, from: Int, to: Int) -> Scene {
  Scene { stage, progress: F64(beat - from) / F64(to - from) }
}

pub fn scene_at(ride: Ride, beat: Beat) -> Scene {
  claim (result.stage == :riding) == (launch <= beat < finish(ride))
  claim (result.stage == :celebrating) == (ride.distance == home and beat >= finish(ride))

  // Any other ride ends with a sinking, which lasts two seconds or more at a stroll.
  claim if ride.distance < home and 0 <= beat - finish(ride) < 4_000 { result.stage == :sinking }

  ashore = finish(ride) + ending_length
  if beat < arrival { return part(:cycling, beat, 0, arrival) }
  if beat < launch { return part(:waiting, beat, arrival, launch) }
  if beat < finish(ride) { return part(:riding, beat, launch, finish(ride)) }
  if ride.distance == home { return part(:celebrating, beat, finish(ride), length) }
  if beat < ashore { return part(:sinking, beat, finish(ride), ashore) }
  if beat < bedtime { return part(:trudging, beat, ashore, bedtime) }
  part(:resting, beat, bedtime, length)
}

// How many steps upstream of the slipway the wave is. It's negative while it's out at sea.
pub fn wave_position(beat: Beat) -> F64 { F64(beat - launch) / F64(beats_a_step) }

// The time on her watch.
pub fn time_at(ride: Ride, beat: Beat) -> Int {
  launched = tides.time_of(ride.tide)
  if beat < launch { return launched - head_start * (launch - beat) / launch }
  if beat < finish(ride) {
    return launched + (beat - launch) * seconds_a_step / beats_a_step
  }

  finished = launched + ride.distance * seconds_a_step
  sets_out_again = launched + tides.interval - head_start
  finished + (sets_out_again - finished) * (beat - finish(ride)) / (length - finish(ride))
}
