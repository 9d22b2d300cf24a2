// Several copies of the page, which all keep their diary in the same browser.
import json { Json }
import random
import test_tabs { BrowserTab, css, wait }
import ./drawing/course
import ./helpers/in_almanac { book_parties, turn_to }
import ./helpers/on_map { click_map }
import ./helpers/tabs { frame, open_paused, open_playing, reload, reopen_at, skip_tides }
import ./helpers/texts { is_paused_at, news, strokes, text_of }
import ./rules/calendar { clock_text, date_text }
import ./rules/tides

with test_tabs

const carried_on = "The diary was carried on elsewhere."

fn go_to_september(tab: BrowserTab) {
  tab.type("Flag", "100")
  book_parties(tab, ["27 September"])
  tab.click("Go there")
  wait(frame)
}

fn expect_september(tab: BrowserTab) {
  expect text_of(tab, "#date, #clock") == "27 September | 11:31, year 1" and strokes(tab) == 520
  expect text_of(tab, "#verdict")
    == "She rode 14.7 km, 4.7 km past your flag. Within 0.5 km: 0 of 1 flag."
  expect news(tab) == "Next party: 27 September." and is_paused_at(tab, "Stroll")
}

test "a forgotten tab catches up as it comes to the front, and carries on from there" {
  set_time_limit(120s)
  first = if each(true, false) { open_playing() } else { open_paused() }
  wait(1s)
  first.hide()
  second = open_paused()
  go_to_september(second)
  second.close()
  first.show()
  wait(1s)
  expect_september(first)
  expect text_of(first, "#trouble p") == carried_on

  first.type("Flag", "198")
  expect text_of(first, "#trouble p") == ""
  first.click("Next tide")
  reload(first)
  expect strokes(first) == 521 and news(first) == "Triumphs: 0 of 1 party."
  expect text_of(first, "#verdict")
    == "She rode 19.8 km, right to your flag! Within 0.5 km: 1 of 2 flags."
}

test "a window follows the one beside it, even when that one starts over" {
  set_time_limit(120s)
  (first, second) = (open_paused(), open_paused())
  blank = text_of(first, ".today, .slip, .notebook, .margin")
  go_to_september(second)
  expect_september(first)
  first.press("n")
  for tab in [first, second] {
    reload(tab)
    expect strokes(tab) == 521 and text_of(tab, "#verdict").ends_with("0 of 1 flag.")
  }

  second.click("Start over")
  second.click("Yes")
  wait(frame)
  expect text_of(first, ".today, .slip, .notebook, .margin") == blank
  expect text_of(first, "#trouble p") == carried_on and text_of(second, "#trouble p") == ""
}

test "a tab that was left in the almanac at the year's end catches up with the next year" {
  set_time_limit(120s)
  first = open_paused()
  reopen_at(first, 704, 35_999)
  first.click("Plan a party")
  expect first.is_visible(css(".almanac"))
  first.hide()

  second = open_paused()
  second.click("Turn the page")
  second.type("Flag", "60")
  second.click("Next tide")
  first.show()
  wait(1s)
  expect not first.is_visible(css(".almanac")) and is_paused_at(first, "Stroll")
  expect text_of(first, "#date, #clock") == "1 January | 17:44, year 2" and strokes(first) == 1
  expect text_of(first, "#verdict")
    == "She rode 6.0 km, right to your flag! Within 0.5 km: 1 of 1 flag."
  expect text_of(first, "#trouble p") == carried_on
}

test "catching up leaves Start over's question open, and a no leaves the kept diary alone" {
  set_time_limit(120s)
  first = open_paused()
  first.click("Start over")
  first.hide()

  second = open_paused()
  skip_tides(second, 3)
  kept = second.stored(:local, "diary")
  first.show()
  wait(1s)
  expect first.is_visible("Start over?")
  first.click("No")
  wait(1s)
  expect text_of(first, "#date, #clock") == "2 January | 22:05, year 1" and strokes(first) == 3
  expect is_paused_at(first, "Stroll") and text_of(first, "#trouble p") == carried_on
  expect first.stored(:local, "diary") == kept
}

test "a tab trots on when another is opened and changes nothing" {
  set_time_limit(120s)
  first = open_paused()
  first.click("Trot")
  wait(1s)
  first.hide()
  second = open_paused()
  second.click("Plan a party")
  second.click("Close")
  first.show()
  wait(3s)
  expect first.is_visible("Pause") and text_of(first, ".paces [aria-pressed=true]") == "Trot"
  expect strokes(first) == 1 and text_of(first, "#trouble p") == ""
}

const september = `{"year":1,"played":18724000,"flags":[[0,100]],"parties":[269]}`

test "whatever is pressed on a page that hasn't heard of a change is dropped, and it catches up" {
  set_time_limit(300s)
  press = each(
    "Next tide",
    "n",
    "Go there",
    "g",
    "Gallop",
    "slider",
    "river",
    "date",
    "Call off",
    "Turn the page",
  )
  tab = open_paused()
  (tide, beat) = if press == "Turn the page" { (704, 35_999) } else { (0, 4_000) }
  reopen_at(tab, tide, beat, parties: ["21 January"])
  if press is "date" | "Call off" { tab.click("Plan a party") }

  tab.store(:local, "diary", september, is_heard: false)
  match press {
    "n" | "g" => tab.press(press)
    "slider" => tab.type("Flag", "50")
    "river" => click_map(tab, course.at(50.0))
    "date" => tab.click(css(turn_to(tab, "25 December")))
    "Call off" => tab.click("Call off 21 January")
    else => tab.click(press)
  }

  wait(1s)
  expect tab.stored(:local, "diary") == september
  expect_september(tab)
  expect text_of(tab, "#trouble p") == carried_on
  expect tab.value("Flag") == "0" and not tab.is_visible(css(".almanac"))
}

test "a press that changes nothing doesn't replace another tab's diary" {
  set_time_limit(120s)
  tab = open_paused()
  click_map(tab, course.at(50.0))

  // Both diaries have their next flag at 5.0 km, so whether or not this tab has caught up, a click
  // there moves nothing.
  theirs = `{"year":1,"played":76000,"flags":[[0,50],[2,50]],"parties":[]}`
  is_heard = each(false, true)
  tab.store(:local, "diary", theirs, is_heard: is_heard)
  wait(frame)
  expect strokes(tab) == if is_heard { 2 } else { 0 }

  click_map(tab, course.at(50.0))
  expect tab.stored(:local, "diary") == theirs
  expect strokes(tab) == 2 and text_of(tab, "#trouble p") == carried_on
}

test "a slide that began on the old diary plants nothing in the new one" {
  set_time_limit(120s)
  tab = open_paused()
  tab.store(:local, "diary", september, is_heard: false)
  tab.point_at("Flag", 60.0, 12.0)
  tab.pointer_down()
  tab.point_at("Flag", 160.0, 12.0)
  tab.pointer_up()
  expect_september(tab)
  expect tab.stored(:local, "diary") == september
}

test "a yes starts over, even if the diary was carried on while the question was open" {
  set_time_limit(120s)
  tab = open_paused()
  tab.click("Start over")
  tab.store(:local, "diary", september, is_heard: each(true, false))
  tab.click("Yes")
  expect strokes(tab) == 0 and text_of(tab, "#trouble p") == ""
  reload(tab)
  expect strokes(tab) == 0
}

test "a page that finds nothing readable kept carries on, and keeps its own diary" {
  set_time_limit(120s)
  tab = open_paused()
  tab.click("Canter")
  wait(1s)
  tab.store(:local, "diary", each(none, some("moo"), some(`{"year":0,"played":4000,"flags":[]}`)))
  wait(1s)
  expect tab.is_visible("Pause") and strokes(tab) == 4 and text_of(tab, "#trouble p") == ""
  reload(tab)
  expect strokes(tab) == 4
}

test "catching up ends the slowing down and the old troubles, and lets go of a picked stroke" {
  set_time_limit(120s)
  tab = open_paused()
  tab.store(:local, "diary", "moo")
  reload(tab)
  tab.set_storage_full(true)
  tab.click("Gallop")
  wait(9s)
  tab.press_in(css("#fringe"), "left")
  expect tab.is_visible(css(".whisper")) and tab.count(css("#trouble p")) == 2
  expect text_of(tab, ".notebook h2") == "Looking back"

  tab.set_storage_full(false)
  tab.store(:local, "diary", `{"year":1,"played":112000,"flags":[]}`)
  wait(frame)
  expect strokes(tab) == 3 and is_paused_at(tab, "Stroll") and not tab.is_visible(css(".whisper"))
  expect text_of(tab, ".notebook h2, #trouble p") == "My notebook | {carried_on}"
}

data Kept { played: Int = 0, flags: Map<Int, Int> = Map(), parties: List<Int> = [] }
Kept is Json

test "only Start over loses anything that was kept, whatever is done in three copies" {
  set_time_limit(300s)
  var dice = random.new(each(1, 2, 3))
  tabs = [open_paused(), open_paused(), open_paused()]
  var front = 0, kept = Kept {}
  for tab in tabs[1..] { tab.hide() }
  for turn in 0..40 {
    tab = tabs[front]
    match dice.below(16) {
      0..=5 => {
        tab.hide()
        front = dice.below(3)
        tabs[front].show()
      }
      6..=8 => tab.click("Next tide")
      9..=10 => tab.type("Flag", "{1 + turn}")
      11..=12 => tab.click("Trot")
      13 => {
        tab.click("Plan a party")
        tab.click(
          css("#date-{[14, 21, 28].first_where(date => not kept.parties.has(date)) else 0}")
        )
        tab.click("Close")
      }
      14 => reload(tab)
      else => {
        tab.click("Start over")
        tab.click("Yes")
        kept = Kept {}
      }
    }

    wait(frame)
    now = json.decode<Kept>(tab.stored(:local, "diary") else continue)
    expect now.played >= kept.played and kept.parties.all(date => now.parties.has(date))

    // A flag is only ever moved upstream here.
    expect kept.flags.all((tide, step) => now.flags.get(tide) is some(flag) and flag >= step)
    kept = now

    // The copy in front shows the kept diary.
    next = (kept.played + 27_000) / 36_000
    time = tides.time_of(next)
    expect text_of(tabs[front], ".slip h2") == "Next bore: {date_text(time)}, {clock_text(time)}"
    expect tabs[front].value("Flag") == "{kept.flags.get(next) else 0}"
  }
}
