// Her garden takes a flag for home, and the river beside it keeps its own distances.
import test_tabs
import ./drawing/course
import ./drawing/point { Point }
import ./helpers { click_map, open_paused, text_of }

with test_tabs

test "a click on the garden's words, flowers or fence plants the flag at home" {
  tab = open_paused()
  for (what, spot, distance) in [
    ("the words", Point(1082.0, 432.0), "20.0"),
    ("the leftmost flower", Point(1054.0, 380.0), "20.0"),
    ("the first post", Point(1040.0, 409.0), "20.0"),
    ("the last post", Point(1183.0, 409.0), "20.0"),
    ("the river", course.at(190.0), "19.0"),
  ] {
    tab.type("Flag", "50")
    click_map(tab, spot)
    expect (what, text_of(tab, "#flag")) == (what, "Your flag is at {distance} km.")
  }
}
