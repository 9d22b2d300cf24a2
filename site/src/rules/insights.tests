import ./calendar { day, hour }
import ./moon
import ./tides

test "she really does walk home under a full moon" {
  time = tides.time_of(Insight.moon.rides - 1)
  expect moon.phase(time).is_near(0.5, 0.02)
  expect time % day > 19 * hour
}
