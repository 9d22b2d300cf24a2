// Where the sun and the moon are drawn.
import test_tabs { BrowserTab }
import ./drawing/felt
import ./drawing/point { Point }
import ./helpers/ink { hex }
import ./helpers/on_map { map_color, shows }
import ./helpers/tabs { hurry_to, open_paused, play_for, reopen_at }
import ./helpers/texts { text_of }

with test_tabs

test "on a January afternoon the sun is on the right, and lights the side of the moon that faces it" {
  tab = open_paused()
  hurry_to(tab, 12)

  // At this pace, a cloud has time to drift off the moon.
  play_for(tab, "Dawdle", 7s)
  expect text_of(tab, "#date, #clock") == "7 January | 14:55, year 1"
  expect shows(tab, "#action", felt.yellow, Point(1051.0, 75.0))

  // By day the moon is faint, so its sides are told apart by which is yellowish.
  left = map_color(tab, "#action", Point(534.0, 56.0))
  right = map_color(tab, "#action", Point(567.0, 56.0))
  expect left.b > left.r + 30 and right.r > right.b + 30
}

// How far down the map the green line of the hills is.
fn hilltop(tab: BrowserTab, x: F64) -> Int {
  for y in 80..170 {
    if hex(map_color(tab, "#land", Point(x, F64(y)))) == felt.green { return y }
  }

  panic("the hills run right across the map")
}

test "the sun and the moon rise from behind the hills on the left, and set behind those on the right" {
  set_time_limit(120s)
  tab = open_paused()
  for (tide, beat, when, x) in [
    (0, 4_000, "1 January | 08:50", 107.0),
    (0, 28_200, "1 January | 15:37", 1160.0),
    (32, 28_000, "18 January | 05:23", 1160.0),
    (33, 32_000, "18 January | 19:39", 80.0),
  ] {
    reopen_at(tab, tide, beat)

    expect text_of(tab, "#date, #clock") == "{when}, year 1"

    // Dusk tints the hills blue, and the sun and the full moon are both yellow.
    hill = Point(x, F64(hilltop(tab, x)))
    above = map_color(tab, "#action", hill.moved(0.0, -15.0))
    expect above.r > above.b + 30
    for right in -24..=24 by 3 {
      below = map_color(tab, "#action", hill.moved(F64(right), 5.0))
      expect below.r <= below.b
    }
  }
}
