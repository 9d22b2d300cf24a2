// The flags' labels and her outcry, which mustn't hide one another.
import test_tabs
import ./drawing/course
import ./drawing/felt
import ./drawing/point { Point }
import ./helpers/ink { hex }
import ./helpers/on_map {
  bubble_over, cloth_at, expect_clear_homecoming, is_unflagged, label_at, lawn, map_color,
  outcry_at, point_at_map, shows,
}
import ./helpers/tabs { open_paused, play_for, reopen_at }

with test_tabs

test "a flag's label says which ride it's for" {
  set_time_limit(120s)
  tab = open_paused()
  tab.type("Flag", "50")
  expect label_at(tab, cloth_at(50.0)) == "next bore"
  play_for(tab, "Trot", 500ms)
  tab.type("Flag", "100")
  expect label_at(tab, cloth_at(50.0)) == "this ride"
  expect label_at(tab, cloth_at(100.0)) == "next bore"
}

test "her head, the bubble and a flag at home are clear of one another, from the river to the lawn" {
  set_time_limit(300s)
  tab = open_paused()
  reopen_at(tab, 118, 25_000, flags: [(118, 200)])
  expect_clear_homecoming(tab, course.at(200.0), 0.0)

  // A second later she's at the top of a leap.
  play_for(tab, "Stroll", 1s)
  expect_clear_homecoming(tab, lawn, 11.0)
}

test "a flag that would cover another flies just above it, with its pole behind the other's label" {
  set_time_limit(120s)
  tab = open_paused()
  for (ridden, waiting) in [(151, 151), (138, 142), (142, 138)] {
    reopen_at(tab, 0, 9_000, flags: [(0, ridden), (1, waiting)])
    lower = cloth_at(F64(ridden))
    upper = Point(cloth_at(F64(waiting)).x, lower.y - 31.0)
    expect label_at(tab, lower) == "this ride" and label_at(tab, upper) == "next bore"
  }
}

test "the flag under the pointer covers neither label" {
  set_time_limit(120s)
  tab = open_paused()
  reopen_at(tab, 0, 9_000, flags: [(0, 137), (1, 137)])
  point_at_map(tab, course.at(138.0))
  edge = course.at(137.0).moved(30.0, -37.5)
  colors = [0.0, -31.0, -62.0].map(up => map_color(tab, "#markers", edge.moved(0.0, up)))
  expect hex(colors[0]) == felt.ink and hex(colors[1]) == felt.red and 150 < colors[2].a < 220
}

test "two flags at home both bend aside, and leave her and the bubble clear" {
  set_time_limit(300s)
  tab = open_paused()
  reopen_at(tab, 118, 25_000, flags: [(118, 200), (119, 200)])
  play_for(tab, "Stroll", 1s)
  expect_clear_homecoming(tab, lawn, 11.0)
  expect label_at(tab, course.at(200.0).moved(-76.0, -78.0)) == "next bore"
}

test "her outcry and two flags just past where she sinks can each be read whole" {
  set_time_limit(300s)
  tab = open_paused()
  tab.type("Flag", "151")
  play_for(tab, "Trot", 500ms)
  tab.type("Flag", "151")
  play_for(tab, "Trot", 1s)
  (bubble, cloth) = (bubble_over(course.at(147.0)), cloth_at(151.0))
  expect outcry_at(tab, bubble) == "It's fizzled out!"
  expect is_unflagged(tab, bubble, 72, 12)
  above = Point(cloth.x, bubble.y - 42.0)
  expect label_at(tab, above) == "this ride"
  expect label_at(tab, above.moved(0.0, -31.0)) == "next bore"

  // They come down again as she trudges home.
  play_for(tab, "Trot", 500ms)
  expect label_at(tab, cloth) == "this ride"
  expect label_at(tab, cloth.moved(0.0, -31.0)) == "next bore"
}

test "nothing covers the outcry, even a flag's foot or the flag under the pointer" {
  set_time_limit(300s)
  tab = open_paused()
  reopen_at(tab, 0, 22_000, flags: [(0, 158), (1, 160)])
  point_at_map(tab, course.at(154.0))
  bubble = bubble_over(course.at(147.0))
  expect shows(tab, "#action", felt.white, bubble.moved(0.0, -15.0))
  expect is_unflagged(tab, bubble, 72, 12)
}
