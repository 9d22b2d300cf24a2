import ./tides { Tide }

fn stages_of(ride: Ride) -> List<Stage> {
  var stages = List<Stage>()
  for beat in 0..length by 50 {
    stage = scene_at(ride, beat).stage
    if stages.last() != stage { stages.push(stage) }
  }

  stages
}

test "she trudges home unless the wave takes her there" {
  expect stages_of(Ride { tide: 0, distance: 199, ending: :faded })
    == [:cycling, :waiting, :riding, :sinking, :trudging, :resting]
  expect stages_of(Ride { tide: 0, distance: 200, ending: :home })
    == [:cycling, :waiting, :riding, :celebrating]
}

test "her watch agrees with the tide table, and never runs backward" (tide: u16, beat: Beat) {
  ride = rides.ride_on(tide)
  expect time_at(ride, launch) == tides.time_of(tide)
  next = if beat + 1 < length {
    time_at(ride, beat + 1)
  } else {
    time_at(rides.ride_on(Int(tide) + 1), 0)
  }

  expect 0 <= next - time_at(ride, beat) <= 5
}
