fn rides_of(year: Year) -> List<Ride> {
  List.filled_by(tides.count_in(year), i => ride_on(tides.first_of(year) + i))
}

test "on a quiet day the wave loses nine centimetres a kilometre, until it's too small" {
  // It has 132 cm to spare. It has lost those at 14.7 km, and one more at 14.8.
  expect bore_of(0) == Bore { time: 34_800, height: 152, wind: :still, flood: 0 }
  expect ride_on(0) == Ride { tide: 0, distance: 147, ending: :faded }
}

test "bare sand stops a wave that would have gone further" {
  // This wave would last to 3.4 km. But at 3.0 it's 23 cm tall, and meets 5 cm of dry sand.
  bore = bore_of(360)
  expect (bore.height, bore.drag()) == (50, 90)
  expect river.sandbank_at(bore.time, :gull) is river.Sandbank { crest: 32, top: 9, .. }
  expect ride_on(360) == Ride { tide: 360, distance: 29, ending: :aground }
}

test "wind and flood water both wear the wave down, and the worse one gets the blame" {
  stormy = Bore { time: 0, height: 150, wind: :gale, flood: 40 }
  expect stormy.height_at(50) == 150 - 5 * (9 + 3 + 2)
  expect stormy.obstacle_at(100) == :blown_flat
  expect Bore { ..stormy, flood: 80 }.obstacle_at(100) == :flooded_out
}

test "usually it fades, and getting home is rare" {
  rides = rides_of(each(1, 2, 3, 4, 5, 100, 9999))
  expect rides.count(ride => ride.ending == :faded) > rides.size / 2
  expect rides.count(ride => ride.ending == :home) <= 25
  for ending in Ending.all { expect rides.any(ride => ride.ending == ending) }
}
