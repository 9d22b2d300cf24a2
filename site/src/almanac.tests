import test_tabs { BrowserTab, css, wait }
import ./helpers/in_almanac { book_parties, parties_booked, press_date, turn_to }
import ./helpers/tabs { open_paused, open_touch_screen, reload, reopen_at, skip_tides }
import ./helpers/texts { strokes, text_of }

with test_tabs

// The month's new moons, full moons and equinoxes.
fn marks(tab: BrowserTab) -> Text {
  [".new", ".full", "em"].map(mark => text_of(tab, ".dates button:has({mark}) b")).join("/")
}

test "it opens at the present month, marks today, and gives each date's bore times and no more" {
  tab = open_paused()
  reopen_at(tab, 70, 4_000)
  tab.click("Plan a party")
  expect text_of(tab, "#date, .months h2, [aria-current=date] b")
    == "6 February | February year 1 | 6"
  expect tab.count(css(".dates button")) == 28

  expect text_of(tab, "{turn_to(tab, "17 March")} > *") == "17 | 10:38 | 23:04"
  expect text_of(tab, "{turn_to(tab, "19 March")} > *") == "19 | 12:19"
  expect tab.count(css(".dates button")) == 31 and tab.count(css("[aria-current=date]")) == 0

  tab.click("Close")
  tab.click("Plan a party")
  expect text_of(tab, ".months h2") == "February year 1"
}

test "it marks the moons once the margin does, and then the equinoxes" {
  set_time_limit(120s)
  tab = open_paused()
  for (count, march, september) in [
    (90, "//", "//"),
    (91, "3/18/", "26/11/"),
    (189, "3/18/", "26/11/"),
    (190, "3/18/20", "26/11/23"),
  ] {
    reopen_at(tab, count, 4_000)
    expect strokes(tab) == count
    tab.click("Plan a party")
    _ = turn_to(tab, "1 March")
    expect marks(tab) == march
    _ = turn_to(tab, "1 September")
    expect marks(tab) == september
  }

  expect tab.name_of(css(turn_to(tab, "18 March")))
    == "18 March, full moon, bore at 11:29, bore at 23:54"
}

test "time and its keys wait while it's open, and then the gallop goes on" {
  tab = open_paused()
  tab.click("Gallop")
  wait(1s)
  tab.click("Plan a party")
  when = text_of(tab, "#date, #clock")
  wait(2s)
  for key in ["n", "1", "p"] { tab.press(key) }
  tab.click(css(".months h2"))
  tab.press("n")
  expect text_of(tab, "#date, #clock") == when and when.starts_with("8 January")

  tab.click("Close")
  expect strokes(tab) == 14
  wait(1s)
  expect strokes(tab) == 28
}

test "the keys move by a day, a week or a month, and stay in the year" {
  tab = open_paused()
  tab.press_in("Plan a party", "enter")
  for (key, presses, date) in [
    ("left", 1, "1 January"), ("pageup", 1, "1 January"), ("down", 4, "29 January"),
    ("right", 3, "1 February"), ("left", 1, "31 January"), ("pagedown", 1, "28 February"),
    ("pagedown", 11, "28 December"), ("down", 1, "28 December"), ("right", 4, "31 December"),
    ("up", 1, "24 December"), ("pageup", 1, "24 November"),
  ] {
    for _ in 0..presses { tab.press(key) }
    expect tab.name_of(css(":focus")).cut(',').0 == date
  }

  tab.press("escape")
  expect tab.is_focused("Plan a party")
}

test "three parties can be booked, each a week off and a week apart, and a reload keeps them" {
  set_time_limit(120s)
  tab = open_paused()
  tab.click("Plan a party")
  for (date, answer) in [
    ("7 January", "7 January is too soon. The village needs seven days' notice."),
    ("8 January", "The village is invited for 8 January!"),
    ("14 January", "14 January is too near the party on 8 January. Keep them seven days apart."),
    ("15 January", "The village is invited for 15 January!"),
    ("31 December", "The village is invited for 31 December!"),
    ("17 March", "All three of this year's parties are used."),
  ] {
    kept = tab.stored(:local, "diary")
    expect press_date(tab, date) == answer
    expect (tab.stored(:local, "diary") != kept) == answer.contains("invited")
  }

  tab.click("Call off 31 December")
  expect text_of(tab, "#notice") == "The party on 31 December is called off."
  expect text_of(tab, ".almanac h3") == "Parties booked: 2 of 3"

  // The button that had the focus has gone, but the keys still wait.
  tab.press("n")
  expect press_date(tab, "17 March") == "The village is invited for 17 March!"

  reload(tab)
  expect parties_booked(tab) == "8 January | 15 January | 17 March" and strokes(tab) == 0
  expect text_of(tab, "#parties p") == "Next party: 8 January."
  tab.click("Plan a party")
  expect text_of(tab, ".dates [aria-pressed=true]:has(svg) b") == "8 | 15"
}

test "a party can be called off until it's six dates away, and a reload doesn't change that" {
  set_time_limit(120s)
  too_late = "It's too late to call off 9 January. That takes seven days' notice."
  tab = open_paused()
  book_parties(tab, ["9 January"])
  skip_tides(tab, 3)
  expect text_of(tab, "#date, #clock") == "2 January | 22:05, year 1"
  tab.click("Plan a party")
  expect press_date(tab, "9 January") == "The party on 9 January is called off."
  expect press_date(tab, "9 January") == "The village is invited for 9 January!"
  tab.click("Close")

  skip_tides(tab, 1)
  expect text_of(tab, "#date, #clock") == "3 January | 10:30, year 1"
  tab.click("Plan a party")
  expect press_date(tab, "9 January") == too_late
  reload(tab)
  tab.click("Plan a party")
  tab.click("Call off 9 January")
  expect text_of(tab, "#notice, .booked strong") == "{too_late} | 9 January"
  expect press_date(tab, "2 January") == "2 January has been and gone."
}

test "the keyboard can book a party and call it off" {
  tab = open_paused()
  tab.press_in("Plan a party", "enter")
  for key in ["down", "enter", "pagedown", "space"] { tab.press(key) }
  expect text_of(tab, ".booked strong") == "8 January | 8 February"
  for key in ["tab", "enter"] { tab.press(key) }
  expect text_of(tab, ".booked strong") == "8 February"
}

test "a finger can book on the smallest phone, where every square holds its words" {
  set_time_limit(120s)
  tab = open_touch_screen(320, 568)
  reopen_at(tab, 470, 4_000)
  tab.tap("Plan a party")
  for date in ["16 September", "30 September", "23 September"] { tab.tap(css(turn_to(tab, date))) }
  expect text_of(tab, ".booked strong") == "16 September | 23 September | 30 September"

  expect not tab.overflows_horizontally(css(".almanac"))
  for date in 243..273 { expect not tab.overflows_horizontally(css("#date-{date}")) }
  for box in tab.bounding_boxes(css(".months button, .dates button, #notice")) {
    expect box.x >= 0.0 and box.x + box.width <= 320.0 and box.width >= 39.0
    expect box.y >= 0.0 and box.y + box.height <= 568.0
  }

  tab.tap("Close")
  expect tab.count(css(".almanac")) == 0
}

test "in a short window, the month and the answer stay in sight" {
  tab = open_paused()
  tab.resize(640, 320)
  tab.click("Plan a party")
  for date in ["31 January", "2 January"] {
    _ = press_date(tab, date)
    for box in tab.bounding_boxes(css(".months, #notice")) {
      expect box.y >= 0.0 and box.y + box.height <= 320.0
    }
  }
}

test "a party's Call off gives way to its outcome as it's settled, and its date is still refused" {
  set_time_limit(120s)
  tab = open_paused()

  // The last ride of 9 January ends on beat 14,040 of its outing.
  for (beat, listed) in [(14_039, "Call off"), (14_040, "Washout")] {
    reopen_at(tab, 16, beat, parties: ["9 January"])
    tab.click("Plan a party")
    expect text_of(tab, ".booked li > *") == "9 January | {listed}"
    expect press_date(tab, "9 January")
      == "It's too late to call off 9 January. That takes seven days' notice."
    expect text_of(tab, ".almanac h3") == "Parties booked: 1 of 3"
  }
}

test "a washout, a triumph and a party to come can all be read on the smallest phone" {
  set_time_limit(120s)
  tab = open_paused()
  tab.resize(320, 568)
  reopen_at(tab, 520, 4_000, parties: ["27 September", "2 March", "17 March"])
  tab.click("Plan a party")
  expect text_of(tab, ".booked li > *")
    == "2 March | Washout | 17 March | Triumph | 27 September | Call off"
  expect text_of(tab, ".booked button") == "Call off"

  tab.scroll_by(css(".almanac"), 0.0, 200.0)
  expect not tab.overflows_horizontally(css(".almanac"))
  notice = tab.bounding_box(css("#notice"))
  for box in tab.bounding_boxes(css(".booked li > *")) {
    expect box.x >= 0.0 and box.x + box.width <= 320.0
    expect box.y >= notice.y + notice.height and box.y + box.height <= 568.0
  }
}
