// What the slip says once the year has no bore left to forecast.
import test_tabs
import ./drawing/course
import ./helpers/on_map { click_map, has_flagpole }
import ./helpers/tabs { open_paused, reopen_at }
import ./helpers/texts { text_of }

with test_tabs

test "once she's on the year's last bore there's nothing to flag, and the page turns when it's over" {
  set_time_limit(120s)
  tab = open_paused()
  reopen_at(tab, 704, 9_000)
  expect text_of(tab, "#date, #clock") == "31 December | 17:44, year 1"
  expect text_of(tab, ".slip h2") == "That's the year's last bore"
  expect not tab.is_visible("Flag") and not tab.is_visible("Turn the page")

  kept = tab.stored(:local, "diary")
  click_map(tab, course.at(50.0))
  expect tab.stored(:local, "diary") == kept and not has_flagpole(tab, 50.0)

  tab.click("Next tide")
  expect text_of(tab, "#date, #clock") == "31 December | 23:59, year 1"
  expect text_of(tab, ".slip h2") == "That was year 1"
  tab.click("Turn the page")
  expect tab.is_visible("Flag")
}

test "the last year has no page to turn to, but can be started over" {
  set_time_limit(120s)
  tab = open_paused()
  reopen_at(tab, 704, 35_999, year: 9999)
  expect text_of(tab, ".slip h2") == "That was year 9999"
  expect text_of(tab, "#totals") == "She caught 705 bores, surfed 8,677 km, and got home 14 times."
  expect not tab.is_visible("Turn the page") and tab.is_disabled("Next tide")

  tab.click("Start over")
  tab.click("Yes")
  expect text_of(tab, "#date, #clock") == "1 January | 08:50, year 1"
}
