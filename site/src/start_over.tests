// Start over, and the question that it asks first.
import test_tabs { BrowserTab, css, wait }
import ./helpers/tabs { frame, hurry_to, open_paused, open_phone, play_for, reload, skip_tides }
import ./helpers/texts { is_paused_at, no_score, not_kept, strokes, text_of }

with test_tabs

fn answer_start_over(tab: BrowserTab, answer: Str) {
  tab.click("Start over")
  tab.click(answer)
  wait(frame)
}

test "a finished year and a turned page are kept, until Start over is answered yes" {
  set_time_limit(300s)
  tab = open_paused()
  first_visit = tab.screen()
  tab.type("Flag", "147")
  hurry_to(tab, 704)
  skip_tides(tab, 1)
  reload(tab)
  expect text_of(tab, ".slip h2") == "That was year 1" and strokes(tab) == 705
  expect text_of(tab, "#totals").ends_with("got home 10 times.")

  tab.click("Turn the page")
  reload(tab)
  expect text_of(tab, "#clock, .slip h2") == "05:19, year 2 | Next bore: 1 January, 06:09"
  expect strokes(tab) == 0 and text_of(tab, "#verdict") == no_score

  tab.type("Flag", "50")
  tab.click("Next tide")
  tab.type("Flag", "60")
  second_year = (tab.screen(), tab.stored(:local, "diary"))
  answer_start_over(tab, "No")
  expect (tab.screen(), tab.stored(:local, "diary")) == second_year

  answer_start_over(tab, "Yes")
  expect tab.screen() == first_visit
  reload(tab)
  expect tab.screen() == first_visit and strokes(tab) == 0
  expect text_of(tab, "#clock, .slip h2") == "08:50, year 1 | Next bore: 1 January, 09:40"
}

test "the calendar and its keys wait for the answer, and no lets it run on" {
  tab = open_paused()
  tab.click("Canter")
  wait(1s)
  tab.press_in("Start over", "enter")
  for key in ["n", "5", "p"] { tab.press(key) }
  wait(2s)
  tab.press("escape")
  expect strokes(tab) == 2
  wait(1s)
  expect strokes(tab) == 4
}

test "the keyboard can start over, which lets go of a stroke that was picked" {
  tab = open_paused()
  play_for(tab, "Gallop", 1s)
  tab.point_at(css("#fringe"), 60.0, 40.0)
  expect text_of(tab, ".notebook h2") == "Looking back"
  tab.press_in("Start over", "enter")
  expect tab.is_focused("No")
  tab.press("tab")
  tab.press("enter")
  expect strokes(tab) == 0 and is_paused_at(tab, "Stroll")
  skip_tides(tab, 3)
  expect text_of(tab, ".notebook h2") == "My notebook"
}

test "a finger can start over, even while the calendar is slowing for a ride home" {
  set_time_limit(120s)
  tab = open_phone()
  tab.tap("Gallop")
  wait(9s)
  expect tab.is_visible(css(".whisper"))
  tab.tap("Start over")
  tab.tap("Yes")
  wait(1s)
  expect text_of(tab, "#date, #clock") == "1 January | 08:50, year 1"
  expect is_paused_at(tab, "Stroll") and not tab.is_visible(css(".whisper"))
}

test "starting over forgets the old diary even when storage is full" {
  tab = open_paused()
  skip_tides(tab, 2)
  tab.set_storage_full(true)
  answer_start_over(tab, "Yes")
  expect text_of(tab, "#trouble p") == not_kept
  reload(tab)
  expect strokes(tab) == 0
}

test "starting over replaces a diary that couldn't be read, and stops mentioning it" {
  tab = open_paused()
  tab.store(:local, "diary", "moo")
  reload(tab)
  answer_start_over(tab, "Yes")
  expect text_of(tab, "#trouble p") == ""
  reload(tab)
  expect text_of(tab, "#trouble p") == ""
}
