// On a narrow screen only part of the map shows, and it has to be the part where things happen.
import random
import test_tabs { css, wait }
import ./drawing/action
import ./drawing/course { map_width }
import ./drawing/lane
import ./drawing/point { Point }
import ./helpers/on_map { click_map, is_in_view }
import ./helpers/tabs { frame, open_paused, open_phone, play_for }
import ./playback { Pace }
import ./rules/diary { Diary }
import ./rules/outing

with test_tabs

const blurred_moon = Point(600.0, 54.0)

test "on a narrow screen the page fits, and the map follows her unless a bend is being peeked at" {
  set_time_limit(120s)
  tab = if each(true, false) { open_phone() } else { open_paused(width: 390) }
  expect not tab.overflows_horizontally(css("html"))
  play_for(tab, "Trot", 1s)
  map = tab.bounding_box(css(".map"))
  expect (map.x + course.at(87.5).x * map.width / map_width).is_near(195.0, 10.0)

  tab.click("Stroll")
  tab.press_in("Eel Corner", "enter")
  wait(1s)
  expect tab.bounding_box(css(".map")).x == map.x
}

test "after a touch the map holds still, and then catches up with her" {
  tab = open_phone()
  play_for(tab, "Trot", 1500ms)
  click_map(tab, course.at(150.0))
  tab.click("Next tide")
  wait(4s)
  expect not is_in_view(tab, lane.slipway)
  wait(2s)
  expect is_in_view(tab, lane.slipway)
}

test "a canter shows the moon, and pausing it shows her" {
  tab = open_phone()
  tab.click("Canter")
  wait(750ms)
  saw_moon = is_in_view(tab, blurred_moon)
  tab.click("Pause")
  wait(frame)
  expect (saw_moon, is_in_view(tab, course.at(153.0))) == (true, true)
}

test "she stays in view when the phone is turned upright" {
  tab = open_paused()
  tab.resize(800, 390)
  play_for(tab, "Trot", 1500ms)
  tab.resize(390, 800)
  wait(frame)
  expect is_in_view(tab, course.at(147.0))
}

test "a paused map stays wherever it's scrolled to" {
  tab = open_phone()
  tab.scroll_by(css(".map-window"), 400.0, 0.0)
  wait(10s)
  expect is_in_view(tab, course.garden) and not is_in_view(tab, lane.slipway)
}

test "catching up finds her again though she's on the same spot, and G with no party doesn't" {
  set_time_limit(120s)
  tab = open_phone()
  tab.scroll_by(css(".map-window"), 400.0, 0.0)
  wait(6s)
  tab.press("g")
  wait(1s)
  expect not is_in_view(tab, lane.slipway)

  tab.store(:local, "diary", `{"year":1,"played":112000,"flags":[]}`)
  wait(1s)
  expect is_in_view(tab, lane.slipway)
}

test "whatever is pressed, the map shows her or the blur's moon unless it has just been touched" {
  set_time_limit(300s)
  var dice = random.new(each(1, 2))
  tab = open_phone()
  var page = Diary(1), pace = Pace.stroll, is_running = false
  var frames_held = 0
  for _ in 0..100 {
    match dice.below(30) {
      0 => {
        tab.tap(css(".map-window"))
        frames_held = 21
      }
      1..=3 => tab.resize([320, 390, 600, 800][dice.below(4)], 800)
      4..=7 => {
        tab.click("Next tide")
        page.skip_ahead()
      }
      8..=11 => {
        pace = Pace.all[dice.below(5)]
        tab.click(pace.label)
        is_running = true
      }
      12..=19 if is_running => {
        tab.click("Pause")
        is_running = false
      }
      else => {}
    }

    wait(frame)
    if is_running { page.play(250 * pace.beats_a_millisecond) }
    frames_held -= 1
    if frames_held > 0 { continue }

    is_blur = is_running and pace is :canter | :gallop and page.finished_count() > 0
    her = action.whereabouts(page.current(), outing.scene_at(page.current(), page.beat()))
    expect is_in_view(tab, if is_blur { blurred_moon } else { her })
  }
}
