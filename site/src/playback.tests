// Playing and pausing, the paces, and slowing down for a ride home.
import random
import test_tabs { css, open_tab, wait }
import ./helpers/tabs { frame, open_paused, play_for, reload, reopen_at }
import ./helpers/texts { text_of }
import ./rules/calendar { clock_text, date_text }
import ./rules/rides
import ./rules/tides

with test_tabs

test "the calendar runs by itself, and waits while it's paused" {
  tab = open_tab("/")
  wait(1s)
  tab.click("Pause")
  stopped = text_of(tab, "#clock")
  expect stopped != "08:50, year 1"
  wait(1s)
  expect text_of(tab, "#clock") == stopped
}

test "a canter covers two tides a second, and a gallop fourteen" {
  tab = open_paused()
  play_for(tab, "Canter", 4s)
  expect text_of(tab, "#date") == "5 January"
  play_for(tab, "Gallop", 4s)

  // Sixty-four tides take 33 days, 2 hours and not quite 55 minutes.
  expect text_of(tab, "#date, #clock") == "3 February | 11:44, year 1"
}

test "Next tide goes to fifty minutes before the next bore" {
  tab = open_paused()
  expect text_of(tab, "#clock") == "08:50, year 1"
  tab.click("Next tide")
  expect text_of(tab, "#clock") == "21:15, year 1"
}

test "the keys work the calendar too, and the slow paces take as long as they say" {
  set_time_limit(120s)
  (key, quarter_of_a_tide) = each(("1", 9s), ("2", 4500ms), ("3", 750ms))
  tab = open_paused()
  tab.press("n")
  tab.press(key)
  wait(quarter_of_a_tide)
  tab.press("p")
  wait(1s)

  // She set off at 22:05, and has ridden 5 km at 12 km an hour.
  expect text_of(tab, "#clock") == "22:30, year 1"
}

const whisper = "Slowing down. You'll want to see this one."

test "a gallop slows for the first ride home, stops at New Year, and goes on when the page is turned" {
  set_time_limit(300s)
  tab = open_paused()
  tab.type("Flag", "147")
  tab.click("Gallop")
  wait(18s)
  expect tab.is_visible(whisper) and text_of(tab, "#date") == "3 March"
  expect text_of(tab, "article:first-of-type .ending") == "all the way home"

  wait(45s)
  expect not tab.is_visible(whisper) and tab.is_disabled("Next tide")
  expect text_of(tab, "#date") == "31 December"
  ridden = List.filled_by(705, tide => rides.ride_on(tide))
  kilometres = ridden.sum(ride => ride.distance) / 10
  homecomings = ridden.count(ride => ride.distance == 200)
  expect text_of(tab, "#totals")
    == "She caught 705 bores, surfed {kilometres.with_commas()} km, and got home {homecomings} times."
  expect text_of(tab, "#verdict").contains("1 of 1 flag")
  tab.click("Long Sulk")
  expect text_of(tab, "#peeked") == "At the last bore: 31 December, 17:44"

  tab.click("Pause")
  tab.click("Turn the page")
  expect text_of(tab, "#date, #clock") == "1 January | 05:19, year 2"
  expect text_of(tab, "article") == "" and not text_of(tab, "#verdict").contains("1 of 1 flag")
}

test "choosing a pace overrules the slowing down" {
  set_time_limit(120s)
  tab = open_paused()
  play_for(tab, "Gallop", 9s)
  expect tab.is_visible(whisper)
  play_for(tab, "Gallop", 1s)
  expect not tab.is_visible(whisper) and text_of(tab, "#date") == "10 March"
}

test "the banner for slowing down stays in the sky, whatever the size of the window" {
  set_time_limit(120s)
  tab = open_paused()
  reopen_at(tab, 118, 4_000)
  play_for(tab, "Trot", 500ms)
  for width in [320, 390, 759, 760, 1080, 1280, 1920] {
    tab.resize(width, 900)
    wait(frame)
    (banner, map) = (tab.bounding_box(css(".whisper")), tab.bounding_box(css(".map")))

    // The highest hill is 90 down a map of 620, and all that the banner mustn't hide is lower.
    expect map.y <= banner.y and banner.y + banner.height < map.y + map.height * 90.0 / 620.0
    expect 0.0 <= banner.x and banner.x + banner.width <= F64(width)
  }
}

test "the page agrees with a plain model, whatever is pressed while the calendar runs" {
  set_time_limit(300s)
  (seed, has_reloads) = each((1, false), (2, false), (3, true), (4, true))
  var dice = random.new(seed)
  tab = open_paused()

  // An outing has 36,000 beats. She sets off on beat 9,000, and takes 80 over each step.
  beats_a_frame = [250, 500, 3_000, 18_000, 126_000]
  distances = List.filled_by(118, tide => rides.ride_on(tide).distance)
  var beats = 4_000, speed = 1, is_running = false
  var flags = Map<Int, Int>()
  for _ in 0..50 {
    match dice.below(6) {
      0 => {
        tab.click(if is_running { "Pause" } else { "Play" })
        is_running = not is_running
      }
      1 => {
        tab.click("Next tide")
        beats = (beats + 32_000) / 36_000 * 36_000 + 4_000
      }
      2 | 3 => {
        speed = dice.below(5)
        tab.click(Pace.all[speed].label)
        is_running = true
      }
      else => {
        flagged = (beats + 27_000) / 36_000
        step = min(distances[flagged] - 8 + dice.below(17), 200)
        tab.type("Flag", "{step}")
        flags[flagged] = step
      }
    }

    wait(frame)
    if is_running { beats += beats_a_frame[speed] }

    // Whatever came just before it, a reload pauses at a stroll and changes nothing else.
    if has_reloads and dice.below(3) == 0 {
      written = text_of(tab, ".today, .slip, .notebook, .margin")
      reload(tab)
      expect text_of(tab, ".today, .slip, .notebook, .margin") == written
      speed = 1
      is_running = false
    }

    next = (beats + 27_000) / 36_000
    time = tides.time_of(next)
    expect text_of(tab, ".slip h2") == "Next bore: {date_text(time)}, {clock_text(time)}"
    expect tab.value("Flag") == "{flags.get(next) else 0}"

    var over = 0
    while over * 36_000 + 9_000 + 80 * distances[over] <= beats { over += 1 }
    expect tab.attribute(css("#fringe"), "aria-valuemax") == "{over}"

    settled = flags.count((tide, _) => tide < over)
    hits = flags.count((tide, step) => tide < over and (step - distances[tide]).abs() <= 5)
    score = if settled == 0 { "peek at its depth" } else { "km: {hits} of {settled} flag" }
    expect text_of(tab, "#verdict").contains(score)
  }
}
