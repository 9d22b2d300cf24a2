// Each way for a ride to end, as it's drawn.
import test_tabs { BrowserTab, wait }
import ./drawing/course
import ./drawing/felt
import ./drawing/point { Point }
import ./drawing/water
import ./helpers/ink { has_words, line_from }
import ./helpers/on_map {
  Pose, bubble_over, is_in_view, lawn, map_color, outcry_at, poses_at, shows,
}
import ./helpers/tabs { hurry_to, open_paused, play_for, skip_tides }
import ./helpers/texts { text_of }
import ./rules/river
import ./rules/tides

with test_tabs

const names: List<Text> = ["faded", "ran aground", "blown flat", "flooded out", "home!"]

const beside_the_moon = Point(650.0, 63.0)

// The names of endings that are written beside the moon, and are in view from end to end.
fn names_in_view(tab: BrowserTab) -> List<Text> {
  names.filter(name => {
    line = line_from(beside_the_moon, name, 26.0)
    has_words(tab, "#action", line, name)
      and is_in_view(tab, beside_the_moon)
      and is_in_view(tab, beside_the_moon.toward(line.middle, 2.0))
  })
}

test "she sinks where the ride ends and says why, with the wind or the flood there to be seen" {
  set_time_limit(120s)
  (tide, step, cry, is_windy, is_muddy) = each(
    (0, 147.0, "It's fizzled out!", false, false),
    (6, 146.0, "Blown flat!", true, false),
    (40, 117.0, "Too much flood!", false, true),
  )
  her = course.at(step)
  tab = open_paused()
  hurry_to(tab, tide)
  play_for(tab, "Trot", 1s)
  expect poses_at(tab, course.at(87.5)) == [:riding] and poses_at(tab, her) == []

  play_for(tab, "Trot", 500ms)
  expect poses_at(tab, her) == [:up_to_her_neck]
  expect outcry_at(tab, bubble_over(her)) == cry
  first_gust = Point(1280.0 - 1.5 * 170.0 - 14.0, 340.0 + 200.0 * felt.wobble(20))
  expect shows(tab, "#action", felt.purple, first_gust) == is_windy
  river_color = map_color(tab, "#water", her)
  expect (river_color.r > river_color.b) == is_muddy
}

test "when she runs aground she sits on sand that's drawn bare, and says so" {
  set_time_limit(300s)
  tab = open_paused()
  hurry_to(tab, 297)

  // Every other tide strands her, one step beyond the end of its ride.
  for (tide, step) in [(297, 116), (299, 89), (301, 57), (303, 31)] {
    bank = river.sandbank_at(tides.time_of(tide), river.bend_at(step))
    her = course.at(F64(step), water.across_for(bank))
    play_for(tab, "Trot", 250ms * (5_500 + 80 * step).ceil_div(3_000))
    expect poses_at(tab, her) == [:sitting]
    expect shows(tab, "#water", felt.sand, her)
    expect outcry_at(tab, bubble_over(her)) == "Oof. Sand!"
    skip_tides(tab, 2)
  }
}

test "when she gets home she cheers on her lawn" {
  set_time_limit(120s)
  tab = open_paused()
  hurry_to(tab, 118)

  // She jumps for joy, and this catches her as she lands.
  play_for(tab, "Stroll", 11250ms)
  expect poses_at(tab, lawn) == [:cheering]
  expect outcry_at(tab, bubble_over(lawn, is_cheering: true)) == "HOME!"
}

test "a canter shows how a ride ended with no outcry, and names it where the smallest phone can see" {
  set_time_limit(300s)
  long_sulk = river.sandbank_at(tides.time_of(297), :sulk)
  (tide, entry, her, pose, name) = each(
    (0, "1 January, 09:40 14.7 km", course.at(147.0), Pose.up_to_her_neck, "faded"),
    (6, "4 January, 12:11 14.6 km", course.at(146.0), Pose.up_to_her_neck, "blown flat"),
    (40, "22 January, 02:29 11.7 km", course.at(117.0), Pose.up_to_her_neck, "flooded out"),
    (145, "17 March, 10:38 20.0 km", lawn, Pose.leaping, "home!"),
    (
      297,
      "4 June, 02:34 11.5 km",
      course.at(116.0, water.across_for(long_sulk)),
      Pose.sitting,
      "ran aground",
    ),
  )
  tab = open_paused()
  hurry_to(tab, tide)
  tab.resize(320, 700, pixel_ratio: 2.0)
  tab.click("Canter")
  wait(500ms)
  expect text_of(tab, "article:first-of-type h3") == entry
  expect (poses_at(tab, her), names_in_view(tab)) == ([pose], [name])
  expect not shows(tab, "#action", felt.white, bubble_over(her).moved(0.0, -15.0))

  // Paused, she's waiting for the next bore, which has no ending yet.
  tab.click("Pause")
  wait(250ms)
  expect names_in_view(tab) == []
}

test "in every frame of a gallop, the name by the moon is that of her newest entry" {
  set_time_limit(300s)
  tab = open_paused()
  tab.resize(320, 700, pixel_ratio: 2.0)
  tab.click("Gallop")
  var seen = Set<Text>()
  for _ in 0..30 {
    wait(250ms)
    name = text_of(tab, "article:first-of-type .ending").cut_text(" at ").0
    expect names_in_view(tab) == [name]
    seen.add(name)
  }

  expect seen.size == 3
}
