// Several copies of the page, which all keep their diary in the same browser.
import test_tabs { BrowserTab, css, open_blank_tab, wait }
import ./helpers {
  book_parties, frame, is_paused_at_a_stroll, news, open_paused, reload, strokes, text_of,
}

with test_tabs

const carried_on = "The diary was carried on elsewhere, so this page has caught up."

fn open_playing() -> BrowserTab {
  tab = open_blank_tab()
  tab.set_frame_rate(4)
  tab.visit("/")
  wait(1s)
  tab
}

fn go_to_september(tab: BrowserTab) {
  tab.type("Flag", "100")
  book_parties(tab, ["27 September"])
  tab.click("Go there")
  wait(frame)
}

fn expect_september(tab: BrowserTab) {
  expect text_of(tab, "#date, #clock") == "27 September | 11:31, year 1" and strokes(tab) == 520
  expect text_of(tab, "#verdict")
    == "She rode 14.7 km, 4.7 km past your flag. Within 0.5 km: 0 of 1 flag."
  expect news(tab) == "Next party: 27 September." and is_paused_at_a_stroll(tab)
}

test "a forgotten tab catches up as it comes to the front, and carries on from there" {
  set_time_limit(120s)
  first = if each(true, false) { open_playing() } else { open_paused() }
  first.hide()
  second = open_paused()
  go_to_september(second)
  second.close()
  first.show()
  wait(1s)
  expect_september(first)
  expect text_of(first, "#trouble p") == carried_on

  first.type("Flag", "198")
  expect text_of(first, "#trouble p") == ""
  first.click("Next tide")
  reload(first)
  expect strokes(first) == 521 and news(first) == "Triumphs: 0 of 1 party."
  expect text_of(first, "#verdict")
    == "She rode 19.8 km, right to your flag! Within 0.5 km: 1 of 2 flags."
}

test "a window follows the one beside it, even when that one starts over" {
  set_time_limit(120s)
  (first, second) = (open_paused(), open_paused())
  blank = text_of(first, ".today, .slip, .notebook, .margin")
  go_to_september(second)
  expect_september(first)
  first.press("n")
  for tab in [first, second] {
    reload(tab)
    expect strokes(tab) == 521 and text_of(tab, "#verdict").ends_with("0 of 1 flag.")
  }

  second.click("Start over")
  second.click("Yes")
  wait(frame)
  expect text_of(first, ".today, .slip, .notebook, .margin") == blank
  expect text_of(first, "#trouble p") == carried_on and text_of(second, "#trouble p") == ""
}

test "a tab trots on when another is opened and changes nothing" {
  set_time_limit(120s)
  first = open_paused()
  first.click("Trot")
  wait(1s)
  first.hide()
  second = open_paused()
  second.click("Plan a party")
  second.click("Close")
  first.show()
  wait(3s)
  expect first.is_visible("Pause") and text_of(first, ".paces [aria-pressed=true]") == "Trot"
  expect strokes(first) == 1 and text_of(first, "#trouble p") == ""
}
