// What the browser keeps from one visit to the next.
import test_tabs { wait }
import ./drawing/course
import ./drawing/felt
import ./helpers/on_map { shows }
import ./helpers/tabs { frame, open_paused, play_for, reload, skip_tides }
import ./helpers/texts { is_paused_at, no_flag, not_kept, strokes, text_of }

with test_tabs

test "a reload keeps the moment, the strokes, the flags and the score" {
  tab = open_paused()
  tab.type("Flag", "147")
  skip_tides(tab, 3)
  expect text_of(tab, ".slip h2") == "Next bore: 2 January, 22:55"
  tab.type("Flag", "100")
  before = tab.screen()

  reload(tab)
  wait(2s)
  expect text_of(tab, "#date, #clock") == "2 January | 22:05, year 1"
  expect is_paused_at(tab, "Stroll") and strokes(tab) == 3
  expect text_of(tab, "#flag") == "Your flag is at 10.0 km."
  expect text_of(tab, "#verdict")
    == "She rode 14.7 km, right to your flag! Within 0.5 km: 1 of 1 flag."
  expect tab.screen() == before
}

test "a diary from before there were parties opens whole, with none" {
  tab = open_paused()
  tab.store(:local, "diary", `{"year":1,"played":112000,"flags":[[0,147],[3,100]]}`)
  reload(tab)
  expect text_of(tab, "#date, #clock") == "2 January | 22:05, year 1" and strokes(tab) == 3
  expect text_of(tab, "#flag") == "Your flag is at 10.0 km."
  expect text_of(tab, "#verdict").ends_with("1 of 1 flag.") and text_of(tab, "#trouble p") == ""

  tab.click("Next tide")
  expect tab.stored(:local, "diary")
    == `{"year":1,"played":148000,"flags":[[0,147],[3,100]],"parties":[]}`
}

test "a ride that has only just begun has still begun after a reload" {
  tab = open_paused()
  tab.type("Flag", "50")
  tab.click("Dawdle")
  wait(4750ms)
  expect text_of(tab, ".slip h2") == "Next bore: 1 January, 09:40"
  wait(frame)

  reload(tab)
  expect text_of(tab, ".slip h2, #flag") == "Next bore: 1 January, 22:05 | {no_flag}"
  expect is_paused_at(tab, "Stroll")
  tab.type("Flag", "153")
  play_for(tab, "Trot", 1s)
  expect text_of(tab, "#verdict")
    == "She rode 14.7 km, 9.7 km past your flag. Within 0.5 km: 0 of 1 flag."
}

test "a reload loses nothing at a gallop, and only a first visit starts by itself" {
  tab = open_paused()
  reload(tab)
  expect tab.is_visible("Pause")
  tab.click("Gallop")
  wait(1s)
  expect strokes(tab) == 14
  reload(tab)
  expect strokes(tab) == 14 and is_paused_at(tab, "Stroll")
}

test "a pause in the middle of a ride is there a week later, in a new tab" {
  tab = open_paused()
  play_for(tab, "Trot", 750ms)
  tab.close()
  wait(7 * 24h)
  later = open_paused()
  expect text_of(later, "#date, #clock") == "1 January | 10:05, year 1"
  expect shows(later, "#action", felt.yellow, course.at(50.0))
}

const unreadable = "Couldn't read the old diary, so this is a new one."

test "a diary that can't be read, or can't be true, gives way to year 1 and a line that says so" {
  set_time_limit(120s)
  kept = each(
    "moo",
    "",
    `{"year":1,"played":112000,"flags":[[0,250]]}`,
    `{"year":0,"played":112000,"flags":[]}`,
    `{"year":1,"played":112000,"flags":[[9,147]]}`,
    `{"year":1,"played":112000,"flags":[],"parties":[10,30,50,70]}`,
    `{"year":1,"played":112000,"flags":[],"parties":[75,78]}`,
    `{"year":1,"played":112000,"flags":[],"parties":[6]}`,
  )
  tab = open_paused()
  tab.store(:local, "diary", kept)
  reload(tab)
  expect text_of(tab, "#date, #clock") == "1 January | 08:50, year 1" and strokes(tab) == 0
  expect text_of(tab, "#trouble p") == unreadable

  tab.click("Next tide")
  reload(tab)
  expect strokes(tab) == 1 and text_of(tab, "#trouble p") == ""
}

test "with storage full it plays on and says so, until there's room again" {
  tab = open_paused()
  tab.set_storage_full(true)
  tab.reload()
  tab.type("Flag", "147")
  tab.click("Next tide")
  expect strokes(tab) == 1 and text_of(tab, "#verdict").ends_with("1 of 1 flag.")
  expect text_of(tab, "#trouble p") == not_kept

  tab.set_storage_full(false)
  tab.click("Next tide")
  expect text_of(tab, "#trouble p") == ""
  reload(tab)
  expect strokes(tab) == 2 and text_of(tab, "#verdict").ends_with("1 of 1 flag.")
}
