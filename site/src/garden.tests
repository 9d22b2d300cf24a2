// Her garden takes a flag for home, and the river beside it keeps its own distances.
import test_tabs { css, wait }
import ./drawing/course { map_width }
import ./drawing/point { Point }
import ./helpers/on_map { click_map }
import ./helpers/tabs { frame, hurry_to, open_paused, open_phone, reopen_at }
import ./helpers/texts { text_of }

with test_tabs

test "a click on the garden's words, flowers or fence plants the flag at home" {
  tab = open_paused()
  for (what, spot, distance) in [
    ("the words", Point(1082.0, 432.0), "20.0"),
    ("the leftmost flower", Point(1054.0, 380.0), "20.0"),
    ("the first post", Point(1040.0, 409.0), "20.0"),
    ("the last post", Point(1183.0, 409.0), "20.0"),
    ("the river", course.at(190.0), "19.0"),
  ] {
    tab.type("Flag", "50")
    click_map(tab, spot)
    expect (what, text_of(tab, "#flag")) == (what, "Your flag is at {distance} km.")
  }
}

test "all the ink of the garden counts as home, and no bend's name lies over any of it" {
  set_time_limit(300s)
  tab = open_paused()

  // The flowers are out by March. A phone has the largest names for the size of its map.
  hurry_to(tab, 116)
  tab.resize(390, 800, pixel_ratio: 2.0)
  wait(frame)
  map = tab.bounding_box(css(".map"))
  name = tab.bounding_box("Nearly There")
  zoom = map.width / map_width
  var inked = 0, missed = List<(Int, Int)>()
  for x in 1020..1200 by 3 {
    for y in 272..445 by 3 {
      spot = Point(F64(x), F64(y))
      (left, top) = (spot.x * zoom, spot.y * zoom)
      is_lane = (y > 417 and 1122 < x < 1145) or (y > 437 and 1100 < x < 1145)
      if is_lane or tab.color_at(css("#land"), left, top).a < 60 { continue }
      if tab.color_at(css("#water"), left, top).a > 0 { continue }

      inked += 1
      is_covered = map.x + left < name.x + name.width and map.y + top > name.y
      if is_covered or course.step_under(spot) != 200 { missed.push((x, y)) }
    }
  }

  expect inked > 1_000
  expect missed == []
}

test "a finger on the first letter of the words plants the flag, and doesn't peek at the bend" {
  tab = open_phone()
  tab.scroll_by(css(".map-window"), 400.0, 0.0)
  zoom = tab.bounding_box(css(".map")).width / map_width
  tab.finger_down(css(".map"), 1052.0 * zoom, 434.0 * zoom)
  tab.finger_up()
  expect text_of(tab, "#flag") == "Your flag is at 20.0 km."
}

test "all the ink of a party counts as home, whether the guests wait or droop" {
  set_time_limit(300s)
  tab = open_paused()
  reopen_at(tab, 16, each(4_000, 15_000), parties: ["9 January"])
  zoom = tab.bounding_box(css(".map")).width / map_width
  var missed = List<(Int, Int)>()
  for x in 1020..1200 by 3 {
    for y in 266..445 by 3 {
      spot = Point(F64(x), F64(y))
      if course.step_under(spot) == 200 { continue }
      if tab.color_at(css("#action"), spot.x * zoom, spot.y * zoom).a > 200 { missed.push((x, y)) }
    }
  }

  expect tab.color_at(css("#action"), 1066.0 * zoom, 390.0 * zoom).a > 200
  expect missed == []
}
