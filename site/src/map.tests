import test_tabs { wait }
import ./drawing/felt
import ./drawing/lane
import ./drawing/wave
import ./helpers/ink { Line, centimetres_up_to, read_canvas }
import ./helpers/on_map { has_flagpole, is_sunk_at, map_color, shows }
import ./helpers/tabs { hurry_to, hurry_to_july, open_paused, play_for }
import ./helpers/texts { text_of }
import ./rules/rides
import ./rules/tides

with test_tabs

test "the river turns from blue to brown in a flood" {
  tab = open_paused()
  clear = map_color(tab, "#water", course.at(100.0))
  expect clear.b > clear.r + 80
  play_for(tab, "Gallop", 3250ms)
  expect text_of(tab, "#date") == "24 January"
  muddy = map_color(tab, "#water", course.at(100.0))
  expect muddy.r > muddy.b
}

test "every sandbank is under water in January, and drawn bare in July where the floods left it" {
  set_time_limit(120s)
  tab = open_paused()
  for (tide, is_bare) in [(0, false), (364, true)] {
    if is_bare { hurry_to_july(tab) }
    for bend in Bend.all {
      bank = river.sandbank_at(tides.time_of(tide), bend)
      crest = course.at(F64(bank.crest), water.across_for(bank))
      expect shows(tab, "#water", felt.sand, crest) == is_bare
    }
  }
}

test "she rides up the river on her yellow board, and carries it home along the lane" {
  tab = open_paused()
  halfway = course.at(100.0)
  expect not shows(tab, "#action", felt.yellow, halfway)

  // At a stroll she waits for 2.5 seconds, and then rides 2.5 km in each.
  play_for(tab, "Stroll", 6500ms)
  expect shows(tab, "#action", felt.yellow, halfway)

  // This is beat 31,000, of a walk that lasts from 25,260 to 35,000.
  play_for(tab, "Stroll", 7s)
  expect not shows(tab, "#action", felt.yellow, halfway)
  expect shows(tab, "#action", felt.yellow, lane.to_door(147.0, 574.0 / 974.0).moved(-14.0, -19.0))
}

test "at a gallop the moon stands over the valley, and goes through a quarter each second" {
  tab = open_paused()
  tab.click("Gallop")
  wait(250ms)
  for lit_sides in [(false, false), (false, true), (true, true), (true, false)] {
    is_left_lit = shows(tab, "#action", felt.moonlight, Point(578.0, 54.0))
    is_right_lit = shows(tab, "#action", felt.moonlight, Point(622.0, 54.0))
    expect (is_left_lit, is_right_lit) == lit_sides
    wait(1s)
  }
}

test "the headwind that blows a wave flat can be seen, even at a canter" {
  tab = open_paused()
  tab.click("Canter")
  wait(3500ms)
  expect text_of(tab, "article:first-of-type .ending").starts_with("blown flat")

  // The first gust starts just off the right of the map, and blows 170 to the left each second.
  gust = Point(1280.0 - 3.5 * 170.0 - 14.0, 340.0 + 200.0 * felt.wobble(20))
  expect shows(tab, "#action", felt.purple, gust)
}

test "the wave towers behind her at Gull Elbow, and has dwindled by The Teapot" {
  tab = open_paused()
  for (step, is_tall) in [(37.5, true), (137.5, false)] {
    play_for(tab, "Stroll", 4s)
    expect shows(tab, "#action", wave.face_color, course.at(step).moved(-36.0, -26.0)) == is_tall
  }
}

test "a gallop shows where the last ride ended, and not where the next one will" {
  tab = open_paused()
  tab.click("Gallop")
  wait(1s)
  for (tide, is_shown) in [(13, true), (14, false)] {
    expect is_sunk_at(tab, rides.ride_on(tide).distance) == is_shown
  }
}

test "the wave's label counts down as the forecast said it would" {
  set_time_limit(120s)
  (tide, outlook, at_5_km, at_10_km) = each(
    (0, "152 cm tall. No wind. It will lose 9.0 cm", "107 cm", "62 cm"),
    (6, "161 cm tall. Headwind. It will lose 9.7 cm", "113 cm", "64 cm"),
    (40, "137 cm tall. Sea breeze behind her. River in flood. It will lose 10.0", "87 cm", "37 cm"),
  )
  tab = open_paused()
  hurry_to(tab, tide)
  expect text_of(tab, "#outlook").starts_with(outlook)
  for (pace, time, step, label) in [
    ("Trot", 750ms, 50.0, at_5_km),
    ("Stroll", 2s, 100.0, at_10_km),
  ] {
    play_for(tab, pace, time)
    under_her = Line { middle: course.at(step).moved(0.0, 31.0), size: 14.0 }
    expect read_canvas(tab, "#action", under_her, centimetres_up_to(206)) == label
  }
}

test "a canter draws a ride on the river that she rode, at each end of a flood" {
  set_time_limit(120s)
  (tide, ending, is_muddy) = each((39, "faded", false), (53, "flooded out", true))
  tab = open_paused()
  hurry_to(tab, tide)
  tab.click("Canter")
  wait(500ms)
  expect text_of(tab, "article:first-of-type .ending").starts_with(ending)
  expect is_sunk_at(tab, rides.ride_on(tide).distance)
  river_color = map_color(tab, "#water", course.at(100.0))
  expect (river_color.r > river_color.b) == is_muddy
}

test "a canter draws a ride beside its own flag, and not the next ride's" {
  tab = open_paused()
  tab.type("Flag", "50")
  tab.click("Next tide")
  tab.type("Flag", "100")

  // She has set off on the second ride, but the first is still the one that's drawn.
  tab.set_frame_rate(10)
  wait(500ms)
  tab.click("Canter")
  wait(200ms)
  expect tab.value("Flag") == "0" and is_sunk_at(tab, 147)
  expect has_flagpole(tab, 50.0) and not has_flagpole(tab, 100.0)
}
