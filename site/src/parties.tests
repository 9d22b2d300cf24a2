// The day of a party, and what's left of it afterward.
import test_tabs { BrowserTab, becomes_true, css, wait }
import ./drawing/point { Point }
import ./helpers/in_almanac { book_parties, parties_booked, press_date }
import ./helpers/in_margin { balloon_at, margin_width, slot_x }
import ./helpers/on_map { click_map, expect_clear_homecoming, guests, is_unflagged, lawn }
import ./helpers/tabs { frame, open_paused, play_for, reload, reopen_at, skip_tides }
import ./helpers/texts { newest_entry, news, strokes, text_of }

with test_tabs

fn balloon_of(tab: BrowserTab, stroke: Int) -> Text {
  slots = min((strokes(tab) else panic("the margin has a count")) + 90, 705)
  balloon_at(tab, slot_x(margin_width(tab), F64(stroke), slots))
}

test "a washout is settled as the date's last ride ends, and still counts as one of the three" {
  set_time_limit(120s)
  tab = open_paused()
  book_parties(tab, ["9 January"])
  skip_tides(tab, 15)
  play_for(tab, "Stroll", 6s)
  expect newest_entry(tab) == "9 January, 03:58 7.9 km"
  expect news(tab) == "Next party: 9 January." and text_of(tab, ".party") == ""
  expect guests(tab) == "waiting"

  skip_tides(tab, 1)
  play_for(tab, "Stroll", 5s)
  expect news(tab) == "Next party: 9 January." and strokes(tab) == 16
  expect balloon_of(tab, 16) == "none"
  expect guests(tab) == "waiting"
  play_for(tab, "Dawdle", frame)
  expect newest_entry(tab) == "9 January, 16:23 6.3 km"
  expect news(tab) == "Triumphs: 0 of 1 party." and guests(tab) == "drooping"
  expect balloon_of(tab, 15) == "none" and balloon_of(tab, 16) == "burst"
  remark = "The party was a washout. They saved me a damp sausage roll."
  expect text_of(tab, ".party") == remark and text_of(tab, "article:first-of-type .party") == remark

  tab.press_in(css("#fringe"), "left")
  expect text_of(tab, ".notebook h2, .party") == "Looking back | {remark}"

  // This window leaves the least room for the notebook.
  tab.resize(1080, 640)
  (words, notebook) = (tab.bounding_box(css(".party")), tab.bounding_box(css(".notebook")))
  expect words.y + words.height < notebook.y + notebook.height
  tab.press("left")
  expect text_of(tab, ".notebook h2, .party") == "Looking back"

  book_parties(tab, ["16 January", "23 January"])
  expect news(tab) == "Next party: 16 January. | Triumphs: 0 of 1 party."
  tab.click("Plan a party")
  expect press_date(tab, "30 January") == "All three of this year's parties are used."
}

test "a new page has no parties, a ride home after midnight counts, and Start over clears them" {
  set_time_limit(300s)
  tab = open_paused()
  book_parties(tab, ["17 March"])
  tab.click("Gallop")
  expect becomes_true(90s, () => tab.is_visible("Turn the page"))
  tab.click("Pause")
  expect news(tab) == "Triumphs: 1 of 1 party."
  balloon = slot_x(margin_width(tab), 145.0, 705)
  expect balloon_at(tab, balloon) == "whole"
  tab.click("Turn the page")
  wait(frame)
  expect news(tab) == "" and balloon_at(tab, balloon) == "none"
  tab.click("Plan a party")
  expect text_of(tab, ".dates button:has(.full) b, .almanac h3") == "7 | Parties booked: 0 of 3"
  tab.click("Close")

  book_parties(tab, ["5 April"])
  skip_tides(tab, 183)
  expect newest_entry(tab) == "5 April, 10:41 19.9 km" and news(tab) == "Next party: 5 April."
  play_for(tab, "Stroll", 10250ms)
  expect text_of(tab, "#date") == "6 April" and news(tab) == "Next party: 5 April."
  play_for(tab, "Stroll", frame)
  expect newest_entry(tab) == "5 April, 23:07 20.0 km"
  expect text_of(tab, "#date, #clock") == "6 April | 00:47, year 2"
  expect news(tab) == "Triumphs: 1 of 1 party."
  expect text_of(tab, ".party").starts_with("The party was a triumph!")

  book_parties(tab, ["30 September"])
  tab.click("Start over")
  tab.click("Yes")
  reload(tab)
  expect news(tab) == "" and parties_booked(tab) == ""
}

test "each party gets its own remark, by how it went and how many came before it" {
  set_time_limit(120s)
  tab = open_paused()
  book_parties(tab, ["27 September", "2 March", "17 March"])
  for (rides, when, remark) in [
    (2, "2 March, 22:52", "The party was a washout. They saved me a damp sausage roll."),
    (1, "17 March, 10:38", "A triumph of a party. Was carried twice round the lawn."),
    (1, "27 September, 12:21", "Missed my own party. A washout. The cat had the trifle."),
  ] {
    tab.click("Go there")
    skip_tides(tab, rides)
    expect newest_entry(tab).starts_with(when)
    expect text_of(tab, "article:first-of-type > :last-child") == remark
  }

  expect news(tab) == "Triumphs: 1 of 3 parties."
}

const for_the_party = "Slowing down for the party."

test "a gallop slows for each party's rides and the first ride home, and for nothing else" {
  set_time_limit(400s)
  tab = open_paused()
  book_parties(tab, ["2 March", "17 March", "27 September"])
  tab.click("Gallop")
  for (date, time, distance, words) in [
    ("2 March", "10:27", "19.6", for_the_party),
    ("2 March", "22:52", "19.9", for_the_party),
    ("3 March", "11:17", "20.0", "Slowing down. You'll want to see this one."),
    ("17 March", "10:38", "20.0", for_the_party),
    ("27 September", "12:21", "19.8", for_the_party),
  ] {
    while not tab.is_visible(css(".whisper")) { wait(frame) }
    expect text_of(tab, "#date, #clock, .whisper") == "{date} | {time}, year 1 | {words}"
    wait(frame)
    expect guests(tab) == if words == for_the_party { "waiting" } else { "none" }
    wait(10500ms)
    expect newest_entry(tab) == "{date}, {time} {distance} km" and tab.is_visible(words)
    wait(frame)
    expect not tab.is_visible(css(".whisper"))
  }

  while not tab.is_visible("Turn the page") {
    wait(frame)
    expect not tab.is_visible(css(".whisper"))
  }

  expect news(tab) == "Triumphs: 1 of 3 parties."
  expect [117, 145, 520].map(stroke => balloon_of(tab, stroke)).join(" ") == "burst whole burst"
  expect text_of(tab, "#totals") == "She caught 705 bores, surfed 8,696 km, and got home 10 times."
}

test "choosing a pace or Next tide cuts the slowing short, until the party's next ride" {
  set_time_limit(120s)
  tab = open_paused()
  book_parties(tab, ["9 January"])
  tab.click("Gallop")
  wait(1250ms)
  for time in ["03:58", "16:23"] {
    expect text_of(tab, "#clock, .whisper") == "{time}, year 1 | {for_the_party}"
    tab.click(if time == "03:58" { "Gallop" } else { "Next tide" })
    expect not tab.is_visible(css(".whisper"))
    wait(frame)
  }

  expect text_of(tab, "#date, .whisper") == "11 January" and news(tab) == "Triumphs: 0 of 1 party."
}

test "the guests take a flag, wait through a reload, cheer as she lands, and are gone by the next bore" {
  set_time_limit(300s)
  tab = open_paused()
  book_parties(tab, ["3 March"])
  skip_tides(tab, 117)
  expect guests(tab) == "none"
  skip_tides(tab, 1)
  expect text_of(tab, ".slip h2") == "Next bore: 3 March, 11:17" and guests(tab) == "waiting"
  click_map(tab, Point(1066.0, 376.0))
  expect text_of(tab, "#flag") == "Your flag is at 20.0 km."
  tab.click("Trot")
  wait(500ms)
  expect text_of(tab, "#clock, .whisper") == "11:17, year 1 | {for_the_party}"

  wait(4s)
  reload(tab)
  expect guests(tab) == "waiting" and news(tab) == "Next party: 3 March."
  play_for(tab, "Stroll", 3750ms)
  expect guests(tab) == "waiting" and news(tab) == "Next party: 3 March."
  play_for(tab, "Stroll", frame)
  expect guests(tab) == "cheering" and news(tab) == "Triumphs: 1 of 1 party."
  expect text_of(tab, "#verdict").ends_with("1 of 1 flag.")
  play_for(tab, "Stroll", 500ms)
  expect_clear_homecoming(tab, lawn, 11.0)
  expect is_unflagged(tab, Point(1122.0, 384.0), 72, 30)

  skip_tides(tab, 1)
  play_for(tab, "Trot", 2s)
  expect newest_entry(tab) == "3 March, 23:42 19.5 km" and guests(tab) == "none"
  expect news(tab) == "Triumphs: 1 of 1 party." and tab.count(css(".party")) == 1
}

test "at a canter the guests go with the ride that's drawn" {
  set_time_limit(120s)
  tab = open_paused()
  for (tide, mood) in [(14, "none"), (15, "waiting"), (16, "drooping")] {
    reopen_at(tab, tide, 25_000, parties: ["9 January"])
    tab.click("Canter")
    wait(frame)

    // The almanac holds the blur still, with her watch in the next outing.
    tab.click("Plan a party")
    wait(frame)
    expect guests(tab) == mood
  }
}
