// A button can go or move as it's pressed, and leave the slider or the river under a second press.
import test_tabs { BrowserTab, css, wait }
import ./drawing/point { Point }
import ./helpers {
  book_parties, frame, news, no_flag, no_score, open_touch_screen, reopen_at, strokes, text_of,
}

with test_tabs

fn middle_of(tab: BrowserTab, target: Str) -> Point {
  box = tab.bounding_box(target)
  Point(box.x + box.width / 2.0, box.y + box.height / 2.0)
}

// Taps or clicks whatever is at a spot on the screen.
fn press_at(tab: BrowserTab, spot: Point, is_finger: Bool = true) {
  page = tab.bounding_box(css("html"))
  if is_finger {
    tab.finger_down(css("html"), spot.x - page.x, spot.y - page.y)
    tab.finger_up()
  } else {
    tab.point_at(css("html"), spot.x - page.x, spot.y - page.y)
    tab.pointer_down()
    tab.pointer_up()
  }
}

// Scrolls just until it's at the bottom of a screen of this height.
fn scroll_to(tab: BrowserTab, target: Str, height: Int) {
  box = tab.bounding_box(target)
  tab.scroll_by(css("h1"), 0.0, max(box.y + box.height - F64(height), 0.0))
}

fn tap_twice(tab: BrowserTab, target: Str) {
  spot = middle_of(tab, target)
  press_at(tab, spot)
  wait(150ms)
  press_at(tab, spot)
  wait(frame)
}

test "a double tap on Turn the page plants no flag, but a tap a second later does" {
  set_time_limit(120s)
  (width, height) = each((768, 1024), (820, 1180), (1024, 768))
  tab = open_touch_screen(width, height)
  reopen_at(tab, 704, 35_999)
  scroll_to(tab, "Turn the page", height)
  spot = middle_of(tab, "Turn the page")
  tap_twice(tab, "Turn the page")
  expect text_of(tab, "#date, #clock, #flag") == "1 January | 05:19, year 2 | {no_flag}"
  tab.press("n")
  expect text_of(tab, "#verdict") == no_score

  wait(1s)
  press_at(tab, Point(spot.x, middle_of(tab, "Flag").y))
  expect text_of(tab, "#flag") == "Your flag is at 10.0 km."
}

test "a double tap on Go there plants no flag, and one on Next tide skips two tides" {
  set_time_limit(120s)
  tab = open_touch_screen(320, 568)
  book_parties(tab, ["2 March"])
  tab.focus("Play")
  scroll_to(tab, "Go there", 568)
  tap_twice(tab, "Go there")
  expect text_of(tab, "#date, #clock, #flag") == "2 March | 09:37, year 1 | {no_flag}"
  expect strokes(tab) == 116

  tab.focus("Next tide")
  tap_twice(tab, "Next tide")
  expect strokes(tab) == 118 and news(tab) == "Triumphs: 0 of 1 party."
  expect text_of(tab, "#verdict") == no_score
}
