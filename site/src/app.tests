import test_tabs { open_tab, wait }
import ./helpers/tabs { open_paused, play_for }
import ./helpers/texts { text_of }

with test_tabs

test "the calendar runs by itself, and waits while it's paused" {
  tab = open_tab("/")
  wait(1s)
  tab.click("Pause")
  stopped = text_of(tab, "#clock")
  expect stopped != "08:50, year 1"
  wait(1s)
  expect text_of(tab, "#clock") == stopped
}

test "a canter covers two tides a second, and a gallop fourteen" {
  tab = open_paused()
  play_for(tab, "Canter", 4s)
  expect text_of(tab, "#date") == "5 January"
  play_for(tab, "Gallop", 4s)

  // Sixty-four tides take 33 days, 2 hours and not quite 55 minutes.
  expect text_of(tab, "#date, #clock") == "3 February | 11:44, year 1"
}

test "Next tide goes to fifty minutes before the next bore" {
  tab = open_paused()
  expect text_of(tab, "#clock") == "08:50, year 1"
  tab.click("Next tide")
  expect text_of(tab, "#clock") == "21:15, year 1"
}

test "the keys work the calendar too, and the slow paces take as long as they say" {
  set_time_limit(120s)
  (key, quarter_of_a_tide) = each(("1", 9s), ("2", 4500ms), ("3", 750ms))
  tab = open_paused()
  tab.press("n")
  tab.press(key)
  wait(quarter_of_a_tide)
  tab.press("p")
  wait(1s)

  // She set off at 22:05, and has ridden 5 km at 12 km an hour.
  expect text_of(tab, "#clock") == "22:30, year 1"
}

const whisper = "Slowing down. You'll want to see this one."

test "a gallop slows for the first ride home, stops at New Year, and goes on when the page is turned" {
  set_time_limit(300s)
  tab = open_paused()
  tab.type("Flag", "147")
  tab.click("Gallop")
  wait(18s)
  expect tab.is_visible(whisper) and text_of(tab, "#date") == "3 March"
  expect text_of(tab, "article:first-of-type .ending") == "all the way home"

  wait(45s)
  expect not tab.is_visible(whisper) and tab.is_disabled("Next tide")
  expect text_of(tab, "#date") == "31 December"
  year = List.filled_by(705, tide => rides.ride_on(tide))
  kilometres = year.sum(ride => ride.distance) / 10
  homecomings = year.count(ride => ride.distance == 200)
  expect text_of(tab, "#totals")
    == "She caught 705 bores, surfed {kilometres.with_commas()} km, and got home {homecomings} times."
  expect text_of(tab, "#verdict").contains("1 of 1 flag")
  tab.click("Long Sulk")
  expect text_of(tab, "#peeked") == "At the last bore: 31 December, 17:44"

  tab.click("Pause")
  tab.click("Turn the page")
  expect text_of(tab, "#date, #clock") == "1 January | 05:19, year 2"
  expect text_of(tab, "article") == "" and not text_of(tab, "#verdict").contains("1 of 1 flag")
}

test "choosing a pace overrules the slowing down" {
  set_time_limit(120s)
  tab = open_paused()
  play_for(tab, "Gallop", 9s)
  expect tab.is_visible(whisper)
  play_for(tab, "Gallop", 1s)
  expect not tab.is_visible(whisper) and text_of(tab, "#date") == "10 March"
}

test "pressing things at random breaks nothing" {
  set_time_limit(120s)
  open_paused().run_random_steps(40)
}
