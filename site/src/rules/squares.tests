test "a year's squares have each of its bores in order, and new and full moons by turns" {
  year = each(1, 2, 9999)
  all = calendar.Month.all.flat_map(month => month.dates()).map(date => of(year, date, :equinox))
  expect all.flat_map(square => square.bores)
    == List.filled_by(tides.count_in(year), i => tides.time_of(tides.first_of(year) + i))

  moons = all.filter_map(square => square.moon)
  expect moons.size is 24 | 25
  for i in 1..moons.size { expect moons[i] != moons[i - 1] }
}
