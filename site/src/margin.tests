import test_tabs { BoundingBox, BrowserTab, TestColor, css, wait }
import ./drawing/felt
import ./drawing/point { Point }
import ./helpers/in_margin { balloon_at, slot_x }
import ./helpers/ink { Line, has_words, hex, line_from, read_canvas }
import ./helpers/tabs { frame, hurry_to, open_paused, play_for, reopen_at, skip_tides }
import ./helpers/texts { strokes, text_of }
import ./rules/calendar { date_text }
import ./rules/rides { Ride }

with test_tabs

// A slot of the margin, at the depth that stands for `distance` steps.
fn spot_in(box: BoundingBox, slot: F64, slots: Int, distance: Int) -> Point {
  Point(slot_x(box.width, slot, slots), 40.0 + (box.height - 78.0) * F64(distance) / 200.0)
}

fn color_in(tab: BrowserTab, slot: F64, slots: Int, distance: Int) -> TestColor {
  color_at(tab, spot_in(tab.bounding_box(css("#fringe")), slot, slots, distance))
}

fn color_at(tab: BrowserTab, spot: Point) -> TestColor {
  tab.color_at(css("#fringe"), spot.x, spot.y)
}

test "each ride hangs one stroke of its own length and color, the same at any pace" {
  set_time_limit(120s)
  (pace, time) = each(("Canter", 7s), ("Gallop", 1s))
  tab = open_paused()
  play_for(tab, pace, time)
  for tide in 0..14 {
    ride = rides.ride_on(tide)
    expect hex(color_in(tab, F64(tide), 104, ride.distance - 3)) == fringe.marker(ride.ending)
    expect color_in(tab, F64(tide), 104, ride.distance + 3).a < 128
  }

  expect color_in(tab, 14.0, 104, 10).a == 0
  expect text_of(tab, ".key li")
    == "11 faded | 0 ran aground | 3 blown flat | 0 flooded out | 0 home!"
}

test "the moons appear under the scallops only once she has seen it" {
  set_time_limit(120s)
  (new_moon, full_moon, under_the_strokes) = (4.0, 32.5, 222)
  tab = open_paused()
  play_for(tab, "Gallop", 6s)
  expect text_of(tab, "#thought").contains("What else takes a fortnight?")
  expect color_in(tab, full_moon, 84 + 90, under_the_strokes).a == 0

  play_for(tab, "Gallop", 1s)
  expect text_of(tab, "#thought").contains("I've been drawing the MOON!")
  expect hex(color_in(tab, new_moon, 98 + 90, under_the_strokes)) == felt.moon_shadow
  expect hex(color_in(tab, full_moon, 98 + 90, under_the_strokes)) == felt.moonlight
}

test "her thought changes with the count of strokes, and her last one stays on a new page" {
  set_time_limit(120s)
  impatient = "Only seven hundred tides to go. Hurry the calendar, and watch the margin."
  wise = "Both equinoxes! It isn't a surfing diary at all. It's the moon's calendar."
  tab = open_paused()
  for (year, count, thought) in [
    (1, 1, "One stroke for each ride, as long as the ride. Just to keep count."),
    (1, 2, impatient),
    (1, 11, impatient),
    (1, 12, "They're getting shorter. Is it me?"),
    (1, 559, "A scallop for every new moon and every full one, and the longest by the equinox."),
    (1, 560, wise),
    (2, 0, wise),
  ] {
    reopen_at(tab, count, 4_000, year: year)
    expect strokes(tab) == count and text_of(tab, "#thought") == thought
  }
}

// These are blue, gold, purple, brown and red.
table color_of(ending: Ending) -> Str {
  :faded       => "#2f8be0"
  :aground     => "#e8a91c"
  :blown_flat  => "#8a63d2"
  :flooded_out => "#8a5a34"
  :home        => "#e23d3d"
}

fn expect_strokes(tab: BrowserTab, ridden: [Ride], slots: Int) {
  box = tab.bounding_box(css("#fringe"))
  for slot in 0..slots {
    root = color_at(tab, spot_in(box, F64(slot), slots, 6))
    if ridden.get(slot) is some(ride) {
      tip = color_at(tab, spot_in(box, F64(slot), slots, ride.distance - 2))
      beyond = color_at(tab, spot_in(box, F64(slot), slots, ride.distance + 2))
      color = color_of(ride.ending)
      expect (slot, hex(root), hex(tip), beyond.a < 128) == (slot, color, color, true)
    } else {
      expect (slot, root.a) == (slot, 0)
    }
  }

  counts = Ending.all.map(ending => "{ridden.count(ride => ride.ending == ending)} {ending.label}")
  expect tab.texts(css(".key li")) == counts
}

// Looks under the strokes once a fortnight, which is every 28.53 tides.
fn moons_from(tab: BrowserTab, first_slot: F64, slots: Int) -> Text {
  box = tab.bounding_box(css("#fringe"))
  var moons = "", slot = first_slot
  while slot < F64(slots) {
    color = hex(color_at(tab, spot_in(box, slot, slots, 200).moved(0.0, 13.0)))
    moons.add(
      if color == felt.moon_shadow { "●" } else if color == felt.moonlight { "○" } else { "-" }
    )
    slot += 28.53
  }

  moons
}

test "a year's fringe has every ride and every moon, and the next page has only its own" {
  set_time_limit(300s)
  tab = open_paused()
  hurry_to(tab, 704)
  skip_tides(tab, 1)

  // In this window, each stroke has some pixels to itself.
  tab.resize(1920, 1200, pixel_ratio: 2.0)
  wait(frame)
  first_year = List.filled_by(705, tide => rides.ride_on(tide))
  for ending in Ending.all { expect first_year.any(ride => ride.ending == ending) }
  expect_strokes(tab, first_year, 705)
  expect moons_from(tab, 4.0, 705) == "●○".repeat(12) + "●"

  // These are the slots of 20 March, midsummer and 23 September.
  box = tab.bounding_box(css("#fringe"))
  for (slot, is_equinox) in [(150.9, true), (330.0, false), (511.28, true)] {
    foot = Line { middle: spot_in(box, slot, 705, 200).moved(0.0, 33.0), size: 14.0 }
    expect (read_canvas(tab, "#fringe", foot, ["equinox"], width: box.width) is not none)
      == is_equinox
  }

  tab.click("Turn the page")
  wait(frame)
  expect_strokes(tab, [], 90)
  expect moons_from(tab, 12.2, 90) == "---"

  // Year 1 ended on a new moon, so year 2 begins with a full one, on 7 January.
  play_for(tab, "Gallop", 5500ms)
  tab.resize(1920, 1200, pixel_ratio: 2.0)
  wait(frame)
  expect_strokes(tab, List.filled_by(77, i => rides.ride_on(705 + i)), 77 + 90)
  expect moons_from(tab, 12.2, 77 + 90) == "○●○---"
  expect moons_from(tab, 4.0, 77 + 90) == "------"
}

const later_months = "February March April May June July August September October November December"

test "each month's mark lies between its first ride and the one before, with its name to the right" {
  set_time_limit(300s)
  tab = open_paused()
  hurry_to(tab, 704)
  skip_tides(tab, 1)
  dates = List.filled_by(705, tide => date_text(tides.time_of(tide)))
  expect dates[59..61] == ["31 January", "1 February"]

  // A narrower margin has room for fewer letters.
  for (window, letters) in [(1920, 9), (800, 3), (390, 1)] {
    tab.resize(window, 1200, pixel_ratio: 2.0)
    wait(frame)
    box = tab.bounding_box(css("#fringe"))
    for month in later_months.split(' ') {
      first = dates.find_where(date => date == "1 {month}") else panic("every day has a bore")
      (from, to) = (spot_in(box, F64(first - 1), 705, 0), spot_in(box, F64(first), 705, 0))
      name = month.first_bytes(letters)
      is_marked = List.filled_by(11, tenths => from.toward(to, F64(tenths) / 10.0)).any(foot => {
        line = line_from(foot.moved(5.0, -6.0), name, 14.0)
        [-13.0, -8.0, -3.0].all(up => color_at(tab, foot.moved(0.0, up)).a > 128)
          and has_words(tab, "#fringe", line, name, width: box.width)
      })

      expect (window, month, is_marked) == (window, month, true)
    }
  }
}

test "balloons hide no stroke and no moon, and stay apart even a week from each other on a phone" {
  set_time_limit(300s)
  tab = open_paused()
  reopen_at(tab, 704, 35_999, parties: ["10 March", "17 March", "24 March"])
  tab.resize(1920, 1200, pixel_ratio: 2.0)
  wait(frame)
  expect_strokes(tab, List.filled_by(705, tide => rides.ride_on(tide)), 705)
  expect moons_from(tab, 4.0, 705) == "●○".repeat(12) + "●"

  tab.resize(320, 700, pixel_ratio: 2.0)
  wait(frame)
  last = spot_in(tab.bounding_box(css("#fringe")), 159.0, 705, 0).x
  expect [40.0, 20.0, 0.0].map(lean => balloon_at(tab, last - lean)).join(" ")
    == "burst whole burst"
}
