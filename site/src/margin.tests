import test_tabs { BrowserTab, TestColor, css }
import ./drawing/felt
import ./helpers { hex, open_paused, play_for, text_of }

with test_tabs

// The color at a slot of the margin, at the depth that stands for `distance` steps.
fn color_in(tab: BrowserTab, slot: F64, slots: Int, distance: Int) -> TestColor {
  box = tab.bounding_box(css("#fringe"))
  x = 48.0 + (slot + 0.5) * (box.width - 58.0) / F64(slots)
  tab.color_at(css("#fringe"), x, 20.0 + (box.height - 58.0) * F64(distance) / 200.0)
}

test "each ride hangs one stroke of its own length and color, the same at any pace" {
  set_time_limit(120s)
  (pace, time) = each(("Canter", 7s), ("Gallop", 1s))
  tab = open_paused()
  play_for(tab, pace, time)
  for tide in 0..14 {
    ride = rides.ride_on(tide)
    expect hex(color_in(tab, F64(tide), 104, ride.distance - 3)) == fringe.marker(ride.ending)
    expect color_in(tab, F64(tide), 104, ride.distance + 3).a < 128
  }

  expect color_in(tab, 14.0, 104, 10).a == 0
  expect text_of(tab, ".key li")
    == "11 faded | 0 ran aground | 3 blown flat | 0 flooded out | 0 home!"
}

test "the moons appear under the scallops only once she has seen it" {
  set_time_limit(120s)
  (new_moon, full_moon, under_the_strokes) = (4.0, 32.5, 222)
  tab = open_paused()
  play_for(tab, "Gallop", 6s)
  expect text_of(tab, "#thought").contains("What else takes a fortnight?")
  expect color_in(tab, full_moon, 84 + 90, under_the_strokes).a == 0

  play_for(tab, "Gallop", 1s)
  expect text_of(tab, "#thought").contains("I've been drawing the MOON!")
  expect hex(color_in(tab, new_moon, 98 + 90, under_the_strokes)) == felt.moon_shadow
  expect hex(color_in(tab, full_moon, 98 + 90, under_the_strokes)) == felt.moonlight
}
