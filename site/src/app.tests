import test_tabs { open_tab, wait }
import ./helpers { open_paused, play_for, text_of }

with test_tabs

test "the calendar runs by itself, and waits while it's paused" {
  tab = open_tab("/")
  wait(1s)
  tab.click("Pause")
  stopped = text_of(tab, "#clock")
  expect stopped != "08:50, year 1"
  wait(1s)
  expect text_of(tab, "#clock") == stopped
}

test "a canter covers two tides a second, and a gallop fourteen" {
  tab = open_paused()
  play_for(tab, "Canter", 4s)
  expect text_of(tab, "#date") == "5 January"
  play_for(tab, "Gallop", 4s)

  // Sixty-four tides take 33 days, 2 hours and not quite 55 minutes.
  expect text_of(tab, "#date, #clock") == "3 February | 11:44, year 1"
}

test "Next tide goes to fifty minutes before the next bore" {
  tab = open_paused()
  expect text_of(tab, "#clock") == "08:50, year 1"
  tab.click("Next tide")
  expect text_of(tab, "#clock") == "21:15, year 1"
}
