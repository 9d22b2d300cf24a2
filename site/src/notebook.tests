import random
import test_tabs { css, wait }
import ./drawing/course
import ./drawing/felt
import ./helpers/in_margin { margin_width, slot_x }
import ./helpers/on_map { shows }
import ./helpers/tabs { frame, hurry_to, open_paused, open_phone, play_for, skip_tides }
import ./helpers/texts { text_of }
import ./rules/rides

with test_tabs

test "a ride is written up when it ends, with the newest on top" {
  tab = open_paused()
  play_for(tab, "Trot", 1250ms)
  expect tab.count(css("article")) == 0
  play_for(tab, "Trot", 250ms)
  expect text_of(tab, "article > *")
    == "1 January, 09:40 14.7 km | faded at The Teapot | Ice in my eyebrows."
  play_for(tab, "Canter", 500ms)
  expect text_of(tab, "article h3") == "1 January, 22:05 15.3 km | 1 January, 09:40 14.7 km"
}

test "it has her last six rides, and her opening words until there are that many" {
  tab = open_paused()
  opening = ".notebook > article + p:last-child"
  skip_tides(tab, 5)
  expect tab.count(css("article")) == 5
  expect text_of(tab, opening).starts_with("Twice a day the tide sends a wave")

  skip_tides(tab, 1)
  expect tab.count(css("article")) == 6 and not text_of(tab, ".notebook").contains("Twice a day")

  skip_tides(tab, 1)
  headings = tab.texts(css("article h3"))
  expect headings.size == 6
  expect headings[0] == "4 January, 12:11 14.6 km" and headings[5] == "1 January, 22:05 15.3 km"
}

test "pointing at a stroke opens its entry and traces the ride on the river" {
  tab = open_paused()
  play_for(tab, "Gallop", 1s)
  width = margin_width(tab)
  tab.point_at(css("#fringe"), slot_x(width, 2.0, 104), 40.0)
  wait(frame)
  expect text_of(tab, "article h3") == "2 January, 10:30 15.6 km"
  expect shows(tab, "#markers", felt.white, course.at(150.0))
  expect not shows(tab, "#markers", felt.white, course.at(160.0))

  // There's no peeking at a ride that's still to come.
  tab.point_at(css("#fringe"), slot_x(width, 14.0, 104), 40.0)
  expect text_of(tab, ".notebook h2") == "My notebook" and tab.count(css("article")) == 6
}

test "the arrow keys walk along the fringe, and stop at its ends" {
  tab = open_paused()
  tab.press_in(css("#fringe"), "left")
  expect text_of(tab, ".notebook h2") == "My notebook"
  play_for(tab, "Canter", 1s)
  for (key, distance) in [
    ("left", "15.3"), ("left", "14.7"), ("left", "14.7"), ("right", "15.3"), ("right", "15.3"),
  ] {
    tab.press_in(css("#fringe"), key)
    expect text_of(tab, "article strong") == "{distance} km"
  }

  tab.press("tab")
  expect text_of(tab, ".notebook h2") == "My notebook"
}

test "scrolling the page with a finger on the margin doesn't open an old entry" {
  tab = open_phone()
  play_for(tab, "Gallop", 3s)
  tab.finger_down(css("#fringe"), 80.0, 100.0)
  tab.finger_move(css("#fringe"), 80.0, 20.0)
  tab.finger_up()
  expect text_of(tab, ".notebook h2") == "My notebook"
}

test "a stroke that was picked on one page picks nothing on the next" {
  set_time_limit(300s)
  tab = open_paused()
  hurry_to(tab, 704)
  skip_tides(tab, 1)
  tab.point_at(css("#fringe"), 60.0, 40.0)
  expect text_of(tab, ".notebook h2") == "Looking back"
  tab.press_in("Turn the page", "enter")
  skip_tides(tab, 9)
  expect text_of(tab, ".notebook h2") == "My notebook"
  expect tab.attribute(css("#fringe"), "aria-valuenow") == "0"
}

test "whatever a finger does, the notebook only looks back from a tap until a tap elsewhere" {
  set_time_limit(120s)
  var dice = random.new(1)
  tab = open_phone()
  play_for(tab, "Gallop", 1s)
  strokes = css("#fringe")
  width = margin_width(tab)
  var tapped: Int? = none
  for _ in 0..40 {
    slot = dice.below(18)
    x = slot_x(width, F64(slot), 104)
    match dice.below(4) {
      0 => {
        tab.tap(css("#thought"))
        tapped = none
      }
      1 => {
        tab.finger_down(strokes, x, 70.0)
        tab.finger_up()
        tapped = if slot < 14 { slot } else { none }
      }
      2 => {
        (right, down) = [(0.0, -60.0), (0.0, 60.0), (60.0, 0.0)][dice.below(3)]
        tab.finger_down(strokes, x, 70.0)
        tab.finger_move(strokes, x + right, 70.0 + down)
        tab.finger_up()
      }
      else => {
        tab.finger_down(strokes, x, 70.0)
        tab.finger_move(strokes, x + 4.0, 70.0)
        tab.cancel_touch()
      }
    }

    wait(500ms)
    if tapped is some(tide) {
      expect text_of(tab, ".notebook h2, article strong")
        == "Looking back | {distance_text(rides.ride_on(tide).distance)}"
    } else {
      expect text_of(tab, ".notebook h2") == "My notebook" and tab.count(css("article")) == 6
    }
  }
}
