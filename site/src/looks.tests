// Where things are on the map, and what mustn't hide what.
import test_tabs { BrowserTab, css, wait }
import ./drawing/course
import ./drawing/felt
import ./drawing/point { Point }
import ./helpers/ink { hex }
import ./helpers/on_map {
  bubble_over, cloth_at, expect_clear_homecoming, is_unflagged, label_at, lawn, map_color,
  outcry_at, point_at_map, shows,
}
import ./helpers/tabs { frame, hurry_to, open_paused, play_for, reopen_at }
import ./helpers/texts { text_of }

with test_tabs

test "on a January afternoon the sun is on the right, and lights the side of the moon that faces it" {
  tab = open_paused()
  hurry_to(tab, 12)

  // At this pace, a cloud has time to drift off the moon.
  play_for(tab, "Dawdle", 7s)
  expect text_of(tab, "#date, #clock") == "7 January | 14:55, year 1"
  expect shows(tab, "#action", felt.yellow, Point(1051.0, 75.0))

  // By day the moon is faint, so its sides are told apart by which is yellowish.
  left = map_color(tab, "#action", Point(534.0, 56.0))
  right = map_color(tab, "#action", Point(567.0, 56.0))
  expect left.b > left.r + 30 and right.r > right.b + 30
}

// How far down the map the green line of the hills is.
fn hilltop(tab: BrowserTab, x: F64) -> Int {
  for y in 80..170 {
    if hex(map_color(tab, "#land", Point(x, F64(y)))) == felt.green { return y }
  }

  panic("the hills run right across the map")
}

test "the sun and the moon rise from behind the hills on the left, and set behind those on the right" {
  set_time_limit(120s)
  tab = open_paused()
  for (tide, beat, when, x) in [
    (0, 4_000, "1 January | 08:50", 107.0),
    (0, 28_200, "1 January | 15:37", 1160.0),
    (32, 28_000, "18 January | 05:23", 1160.0),
    (33, 32_000, "18 January | 19:39", 80.0),
  ] {
    reopen_at(tab, tide, beat)

    expect text_of(tab, "#date, #clock") == "{when}, year 1"

    // Dusk tints the hills blue, and the sun and the full moon are both yellow.
    hill = Point(x, F64(hilltop(tab, x)))
    above = map_color(tab, "#action", hill.moved(0.0, -15.0))
    expect above.r > above.b + 30
    for right in -24..=24 by 3 {
      below = map_color(tab, "#action", hill.moved(F64(right), 5.0))
      expect below.r <= below.b
    }
  }
}

test "the banner for slowing down stays in the sky, whatever the size of the window" {
  set_time_limit(120s)
  tab = open_paused()
  reopen_at(tab, 118, 4_000)
  play_for(tab, "Trot", 500ms)
  for width in [320, 390, 759, 760, 1080, 1280, 1920] {
    tab.resize(width, 900)
    wait(frame)
    (banner, map) = (tab.bounding_box(css(".whisper")), tab.bounding_box(css(".map")))

    // The highest hill is 90 down a map of 620, and all that the banner mustn't hide is lower.
    expect map.y <= banner.y and banner.y + banner.height < map.y + map.height * 90.0 / 620.0
    expect 0.0 <= banner.x and banner.x + banner.width <= F64(width)
  }
}

test "her head, the bubble and a flag at home are clear of one another, from the river to the lawn" {
  set_time_limit(300s)
  tab = open_paused()
  reopen_at(tab, 118, 25_000, flags: [(118, 200)])
  expect_clear_homecoming(tab, course.at(200.0), 0.0)

  // A second later she's at the top of a leap.
  play_for(tab, "Stroll", 1s)
  expect_clear_homecoming(tab, lawn, 11.0)
}

test "a flag that would cover another flies just above it, with its pole behind the other's label" {
  set_time_limit(120s)
  tab = open_paused()
  for (ridden, waiting) in [(151, 151), (138, 142), (142, 138)] {
    reopen_at(tab, 0, 9_000, flags: [(0, ridden), (1, waiting)])
    lower = cloth_at(F64(ridden))
    upper = Point(cloth_at(F64(waiting)).x, lower.y - 31.0)
    expect label_at(tab, lower) == "this ride" and label_at(tab, upper) == "next bore"
  }
}

test "the flag under the pointer covers neither label" {
  set_time_limit(120s)
  tab = open_paused()
  reopen_at(tab, 0, 9_000, flags: [(0, 137), (1, 137)])
  point_at_map(tab, course.at(138.0))
  edge = course.at(137.0).moved(30.0, -37.5)
  colors = [0.0, -31.0, -62.0].map(up => map_color(tab, "#markers", edge.moved(0.0, up)))
  expect hex(colors[0]) == felt.ink and hex(colors[1]) == felt.red and 150 < colors[2].a < 220
}

test "two flags at home both bend aside, and leave her and the bubble clear" {
  set_time_limit(300s)
  tab = open_paused()
  reopen_at(tab, 118, 25_000, flags: [(118, 200), (119, 200)])
  play_for(tab, "Stroll", 1s)
  expect_clear_homecoming(tab, lawn, 11.0)
  expect label_at(tab, course.at(200.0).moved(-76.0, -78.0)) == "next bore"
}

test "her outcry and two flags just past where she sinks can each be read whole" {
  set_time_limit(300s)
  tab = open_paused()
  tab.type("Flag", "151")
  play_for(tab, "Trot", 500ms)
  tab.type("Flag", "151")
  play_for(tab, "Trot", 1s)
  (bubble, cloth) = (bubble_over(course.at(147.0)), cloth_at(151.0))
  expect outcry_at(tab, bubble) == "It's fizzled out!"
  expect is_unflagged(tab, bubble, 72, 12)
  above = Point(cloth.x, bubble.y - 42.0)
  expect label_at(tab, above) == "this ride"
  expect label_at(tab, above.moved(0.0, -31.0)) == "next bore"

  // They come down again as she trudges home.
  play_for(tab, "Trot", 500ms)
  expect label_at(tab, cloth) == "this ride"
  expect label_at(tab, cloth.moved(0.0, -31.0)) == "next bore"
}

test "nothing covers the outcry, even a flag's foot or the flag under the pointer" {
  set_time_limit(300s)
  tab = open_paused()
  reopen_at(tab, 0, 22_000, flags: [(0, 158), (1, 160)])
  point_at_map(tab, course.at(154.0))
  bubble = bubble_over(course.at(147.0))
  expect shows(tab, "#action", felt.white, bubble.moved(0.0, -15.0))
  expect is_unflagged(tab, bubble, 72, 12)
}
