import test_tabs { BrowserTab, css, wait }
import ./helpers { open_paused, reopen_at, strokes, text_of, turn_to }

with test_tabs

// The month's new moons, full moons and equinoxes.
fn marks(tab: BrowserTab) -> Text {
  [".new", ".full", "em"].map(mark => text_of(tab, ".dates button:has({mark}) b")).join("/")
}

test "it opens at the present month, marks today, and gives each date's bore times and no more" {
  tab = open_paused()
  reopen_at(tab, 70, 4_000)
  tab.click("Plan a party")
  expect text_of(tab, "#date, .months h2, [aria-current=date] b")
    == "6 February | February year 1 | 6"
  expect tab.count(css(".dates button")) == 28

  expect text_of(tab, "{turn_to(tab, "17 March")} > *") == "17 | 10:38 | 23:04"
  expect text_of(tab, "{turn_to(tab, "19 March")} > *") == "19 | 12:19"
  expect tab.count(css(".dates button")) == 31 and tab.count(css("[aria-current=date]")) == 0

  tab.click("Close")
  tab.click("Plan a party")
  expect text_of(tab, ".months h2") == "February year 1"
}

test "it marks the moons once the margin does, and then the equinoxes" {
  set_time_limit(120s)
  tab = open_paused()
  for (count, march, september) in [
    (90, "//", "//"),
    (91, "3/18/", "26/11/"),
    (189, "3/18/", "26/11/"),
    (190, "3/18/20", "26/11/23"),
  ] {
    reopen_at(tab, count, 4_000)
    expect strokes(tab) == count
    tab.click("Plan a party")
    _ = turn_to(tab, "1 March")
    expect marks(tab) == march
    _ = turn_to(tab, "1 September")
    expect marks(tab) == september
  }

  expect tab.name_of(css(turn_to(tab, "18 March")))
    == "18 March, full moon, bore at 11:29, bore at 23:54"
}

test "time and its keys wait while it's open, and then the gallop goes on" {
  tab = open_paused()
  tab.click("Gallop")
  wait(1s)
  tab.click("Plan a party")
  when = text_of(tab, "#date, #clock")
  wait(2s)
  for key in ["n", "1", "p"] { tab.press(key) }
  tab.click(css(".months h2"))
  tab.press("n")
  expect text_of(tab, "#date, #clock") == when and when.starts_with("8 January")

  tab.click("Close")
  expect strokes(tab) == 14
  wait(1s)
  expect strokes(tab) == 28
}

test "the keys move by a day, a week or a month, and stay in the year" {
  tab = open_paused()
  tab.press_in("Plan a party", "enter")
  for (key, presses, date) in [
    ("left", 1, "1 January"), ("pageup", 1, "1 January"), ("down", 4, "29 January"),
    ("right", 3, "1 February"), ("left", 1, "31 January"), ("pagedown", 1, "28 February"),
    ("pagedown", 11, "28 December"), ("down", 1, "28 December"), ("right", 4, "31 December"),
    ("up", 1, "24 December"), ("pageup", 1, "24 November"),
  ] {
    for _ in 0..presses { tab.press(key) }
    expect tab.name_of(css(":focus")).cut(',').0 == date
  }

  tab.press("escape")
  expect tab.is_focused("Plan a party")
}
