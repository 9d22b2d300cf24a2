// Go there, which takes the calendar to the next party.
import test_tabs { BrowserTab, becomes_true, css, wait }
import ./drawing/felt
import ./drawing/lane
import ./helpers/in_almanac { book_parties, parties_booked, press_date }
import ./helpers/in_margin { slot_x }
import ./helpers/ink { hex }
import ./helpers/on_map { guests, is_in_view, shows }
import ./helpers/tabs {
  frame, open_paused, open_phone, open_touch_screen, play_for, reload, reopen_at, skip_tides,
}
import ./helpers/texts { is_paused_at, newest_entry, news, strokes, text_of }

with test_tabs

fn watch(tab: BrowserTab) -> Text { text_of(tab, "#date, #clock") }

fn go_there(tab: BrowserTab) {
  tab.click("Go there")
  wait(frame)
}

// She's told by the board that stands beside her.
fn is_seen_on_the_slipway(tab: BrowserTab) -> Bool {
  is_in_view(tab, lane.slipway)
    and shows(tab, "#action", felt.yellow, lane.slipway.moved(17.0, -25.0))
}

test "with no next party there's no button and G does nothing, and G waits for the almanac" {
  set_time_limit(120s)
  tab = open_paused()
  tab.press("g")
  expect not tab.is_visible("Go there") and watch(tab) == "1 January | 08:50, year 1"

  tab.click("Plan a party")
  expect press_date(tab, "17 March") == "The village is invited for 17 March!"
  tab.press("g")
  tab.click(css(".months h2"))
  tab.press("g")
  tab.click("Call off 17 March")
  tab.click("Close")
  expect not tab.is_visible("Go there") and watch(tab) == "1 January | 08:50, year 1"

  // It doesn't even pause.
  tab.click("Play")
  tab.press("g")
  expect tab.is_visible("Pause")
}

test "G waits for an answer to Start over" {
  set_time_limit(120s)
  tab = open_paused()
  book_parties(tab, ["17 March"])
  tab.click("Start over")
  tab.press("g")
  tab.click("No")
  expect watch(tab) == "1 January | 08:50, year 1"
}

test "it enters the rides on the way, scores the flag, and leaves the party's ride to be flagged" {
  set_time_limit(120s)
  tab = open_paused()
  book_parties(tab, ["17 March"])
  tab.type("Flag", "150")
  go_there(tab)
  for is_reloaded in [false, true] {
    if is_reloaded { reload(tab) }
    expect watch(tab) == "17 March | 09:48, year 1" and is_paused_at(tab, "Stroll")
    expect guests(tab) == "waiting" and text_of(tab, ".slip h2") == "Next bore: 17 March, 10:38"
    expect text_of(tab, "#outlook strong") == "202 cm tall."
    expect text_of(tab, "#verdict")
      == "She rode 14.7 km, 0.3 km short of your flag. Within 0.5 km: 1 of 1 flag."
    expect strokes(tab) == 145 and newest_entry(tab) == "16 March, 22:13 19.8 km"
    expect text_of(tab, ".key li")
      == "93 faded | 0 ran aground | 24 blown flat | 27 flooded out | 1 home!"

    // January's full moon hangs under the 33rd of the margin's 235 slots.
    box = tab.bounding_box(css("#fringe"))
    moon = tab.color_at(css("#fringe"), slot_x(box.width, 32.5, 235), box.height - 25.0)
    expect hex(moon) == felt.moonlight
  }

  tab.type("Flag", "200")
  play_for(tab, "Stroll", 10500ms)
  expect text_of(tab, "#verdict").ends_with("2 of 2 flags.")
  expect news(tab) == "Triumphs: 1 of 1 party." and not tab.is_visible("Go there")
}

test "she arrives on the evening before, for a bore just after midnight" {
  set_time_limit(120s)
  tab = open_paused()
  book_parties(tab, ["5 March"])

  // The key works straight from the slider.
  tab.press_in("Flag", "g")
  wait(frame)
  expect watch(tab) == "4 March | 23:43, year 1" and strokes(tab) == 121
  expect text_of(tab, ".slip h2") == "Next bore: 5 March, 00:33" and guests(tab) == "waiting"
}

test "it ends the slowing down and keeps the pace, and a gallop then slows for the party" {
  set_time_limit(120s)
  tab = open_paused()
  book_parties(tab, ["17 March"])
  tab.click("Gallop")
  expect becomes_true(10s, () => tab.is_visible(css(".whisper")))
  expect watch(tab) == "3 March | 11:17, year 1"
  tab.press("g")
  wait(1s)
  expect watch(tab) == "17 March | 09:48, year 1" and is_paused_at(tab, "Gallop")
  expect not tab.is_visible(css(".whisper"))

  tab.click("Play")
  wait(frame)
  expect text_of(tab, "#clock, .whisper") == "10:38, year 1 | Slowing down for the party."
}

test "it goes from party to party, and leaves the page as Next tide would" {
  set_time_limit(300s)
  tab = open_paused()
  book_parties(tab, ["27 September", "2 March", "17 March"])
  go_there(tab)
  expect watch(tab) == "2 March | 09:37, year 1" and strokes(tab) == 116
  tab.type("Flag", "196")
  skip_tides(tab, 2)
  tab.type("Flag", "100")
  start = tab.stored(:local, "diary") else panic("it has been kept")
  go_there(tab)
  expect watch(tab) == "17 March | 09:48, year 1" and strokes(tab) == 145
  expect news(tab) == "Next party: 17 March. | Triumphs: 0 of 1 party."

  arrived = (tab.stored(:local, "diary"), text_of(tab, ".today, .slip, .notebook, .margin"))
  tab.store(:local, "diary", start)
  reload(tab)
  skip_tides(tab, 27)
  expect (tab.stored(:local, "diary"), text_of(tab, ".today, .slip, .notebook, .margin")) == arrived

  skip_tides(tab, 1)
  go_there(tab)
  expect watch(tab) == "27 September | 11:31, year 1" and strokes(tab) == 520
  expect text_of(tab, ".key li:last-child") == "10 home!"
  expect news(tab) == "Next party: 27 September. | Triumphs: 1 of 2 parties."
  expect parties_booked(tab) == "2 March | 17 March | 27 September"
}

test "once she has arrived for a party it only pauses, and never goes back" {
  set_time_limit(120s)
  tab = open_paused()

  // She waits for the first of 9 January's bores, rides it, and waits for the second.
  for (tide, beat) in [(15, 4_000), (15, 8_500), (16, 4_000)] {
    reopen_at(tab, tide, beat, parties: ["9 January", "17 March"])
    tab.click("Trot")
    wait(frame)
    expect tab.is_visible(css(".whisper")) == (beat == 8_500)
    kept = tab.stored(:local, "diary")
    go_there(tab)
    expect tab.stored(:local, "diary") == kept and is_paused_at(tab, "Trot")
    expect not tab.is_visible(css(".whisper"))
  }
}

test "a finger can go to New Year's Eve on the smallest phone, and to a party in the next year" {
  set_time_limit(120s)
  tab = open_touch_screen(320, 568)
  book_parties(tab, ["31 December"])
  tab.tap("Go there")
  wait(frame)
  expect watch(tab) == "31 December | 04:29, year 1" and strokes(tab) == 703
  expect is_seen_on_the_slipway(tab) and not tab.overflows_horizontally(css("html"))

  skip_tides(tab, 2)
  tab.tap("Turn the page")
  book_parties(tab, ["5 April"])
  tab.tap("Go there")
  wait(frame)
  expect watch(tab) == "5 April | 09:51, year 2" and strokes(tab) == 182
  expect is_seen_on_the_slipway(tab)
}

test "a phone's map that was scrolled away comes back to her" {
  set_time_limit(120s)
  tab = open_phone()
  book_parties(tab, ["17 March"])
  tab.scroll_by(css(".map-window"), 400.0, 0.0)
  wait(6s)
  expect not is_seen_on_the_slipway(tab)
  go_there(tab)
  expect is_seen_on_the_slipway(tab)
}

test "the button is on the row of the longest date" {
  set_time_limit(120s)
  tab = open_paused()
  book_parties(tab, ["30 September"])
  for width in [320, 1080, 1920] {
    tab.resize(width, 800)
    (line, button) = (tab.bounding_box(css("#parties p")), tab.bounding_box("Go there"))
    expect line.x + line.width < button.x and button.y < line.y + line.height / 2.0
  }
}
