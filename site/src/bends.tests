import test_tabs { css }
import ./drawing/felt
import ./drawing/point { Point }
import ./helpers/ink { Line, centimetres_up_to, hex, read_canvas }
import ./helpers/tabs { hurry_to, hurry_to_july, open_paused, play_for, skip_tides }
import ./helpers/texts { text_of }

with test_tabs

test "any bend can be peeked at, and peeking plants no flag" {
  tab = open_paused()

  // In January the river is 60 cm above its summer level.
  depths = ["4.00", "3.50", "3.70", "2.80", "2.40", "2.90", "2.00", "1.70"]
  for i, bend in Bend.all {
    tab.click(bend.title)
    expect text_of(tab, "#depth").starts_with("{bend.title} is {depths[i]} m deep")
    tab.click(css("#section"))
    tab.press("escape")
  }

  expect text_of(tab, "#depth") == "" and tab.value("Flag") == "0"
}

test "a peek shows the sand covered in winter, and bare in a new place in summer" {
  set_time_limit(120s)
  tab = open_paused()
  tab.click("Gull Elbow")
  expect text_of(tab, "#depth")
    .ends_with("The sandbank at 3.4 km is 53 cm under, so it won't stop her.")
  expect hex(tab.color_at(css("#section"), 158.0, 50.0)) == felt.pale_blue

  hurry_to_july(tab)
  tab.click("Gull Elbow")
  expect text_of(tab, "#depth")
    == "Gull Elbow is 2.90 m deep at low water. "
      + "The sandbank at 3.2 km stands 9 cm bare. She needs a wave of 29 cm to cross it."
  expect hex(tab.color_at(css("#section"), 158.0, 35.0)) == felt.sand
}

test "once she has set off, a peek is about the bore that can be flagged, and says so" {
  set_time_limit(120s)
  tab = open_paused()
  hurry_to(tab, 296)
  tab.click("Long Sulk")
  expect text_of(tab, "#peeked") == "At the next bore: 3 June, 14:09"
  expect text_of(tab, "#depth").ends_with("3 cm bare. She needs a wave of 23 cm to cross it.")

  // The river drops by a centimetre overnight, and the next wave is only 23 cm tall at the crest.
  play_for(tab, "Trot", 500ms)
  tab.click("Long Sulk")
  expect text_of(tab, ".slip h2") == "Next bore: 4 June, 02:34"
  expect text_of(tab, "#peeked") == "At the next bore: 4 June, 02:34"
  expect text_of(tab, "#depth")
    == "Long Sulk is 1.86 m deep at low water. "
      + "The sandbank at 11.6 km stands 4 cm bare. She needs a wave of 24 cm to cross it."
  over_the_pool = Line { middle: Point(62.0, 32.0), size: 16.0 }
  over_the_sand = Line { middle: Point(166.0, 25.6), size: 16.0 }
  expect read_canvas(tab, "#section", over_the_pool, ["1.85 m", "1.86 m", "1.87 m"], width: 240.0)
    == "1.86 m"
  expect read_canvas(tab, "#section", over_the_sand, centimetres_up_to(24), width: 240.0) == "4 cm"

  // A peek that's left open keeps up.
  skip_tides(tab, 2)
  expect text_of(tab, "article:first-of-type .ending") == "ran aground at Long Sulk"
  expect text_of(tab, "#peeked") == "At the next bore: 4 June, 14:59"
}
