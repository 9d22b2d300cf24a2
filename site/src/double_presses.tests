// A button can go or move as it's pressed, and leave the slider or the river under a second press.
import test_tabs { BrowserTab, css, wait }
import ./drawing/course { map_width }
import ./drawing/point { Point }
import ./helpers/in_almanac { book_parties }
import ./helpers/tabs { frame, open_touch_screen, reopen_at }
import ./helpers/texts { news, no_flag, no_score, strokes, text_of }

with test_tabs

fn middle_of(tab: BrowserTab, target: Str) -> Point {
  box = tab.bounding_box(target)
  Point(box.x + box.width / 2.0, box.y + box.height / 2.0)
}

// Taps or clicks whatever is at a spot on the screen.
fn press_at(tab: BrowserTab, spot: Point, is_finger: Bool = true) {
  page = tab.bounding_box(css("html"))
  if is_finger {
    tab.finger_down(css("html"), spot.x - page.x, spot.y - page.y)
    tab.finger_up()
  } else {
    tab.point_at(css("html"), spot.x - page.x, spot.y - page.y)
    tab.pointer_down()
    tab.pointer_up()
  }
}

// Scrolls just until it's at the bottom of a screen of this height.
fn scroll_to(tab: BrowserTab, target: Str, height: Int) {
  box = tab.bounding_box(target)
  tab.scroll_by(css("h1"), 0.0, max(box.y + box.height - F64(height), 0.0))
}

fn tap_twice(tab: BrowserTab, target: Str) {
  spot = middle_of(tab, target)
  press_at(tab, spot)
  wait(150ms)
  press_at(tab, spot)
  wait(frame)
}

test "a double tap on Turn the page plants no flag, but a tap a second later does" {
  set_time_limit(120s)
  (width, height) = each((768, 1024), (820, 1180), (1024, 768))
  tab = open_touch_screen(width, height)
  reopen_at(tab, 704, 35_999)
  scroll_to(tab, "Turn the page", height)
  spot = middle_of(tab, "Turn the page")
  tap_twice(tab, "Turn the page")
  expect text_of(tab, "#date, #clock, #flag") == "1 January | 05:19, year 2 | {no_flag}"
  tab.press("n")
  expect text_of(tab, "#verdict") == no_score

  wait(1s)
  press_at(tab, Point(spot.x, middle_of(tab, "Flag").y))
  expect text_of(tab, "#flag") == "Your flag is at 10.0 km."
}

test "a double tap on Go there plants no flag, and one on Next tide skips two tides" {
  set_time_limit(120s)
  tab = open_touch_screen(320, 568)
  book_parties(tab, ["2 March"])
  tab.focus("Play")
  scroll_to(tab, "Go there", 568)
  tap_twice(tab, "Go there")
  expect text_of(tab, "#date, #clock, #flag") == "2 March | 09:37, year 1 | {no_flag}"
  expect strokes(tab) == 116

  tab.focus("Next tide")
  tap_twice(tab, "Next tide")
  expect strokes(tab) == 118 and news(tab) == "Triumphs: 0 of 1 party."
  expect text_of(tab, "#verdict") == no_score
}

// Scrolls the slider or the river to a spot on the screen.
fn bring_under(tab: BrowserTab, spot: Point, is_river: Bool) {
  map = tab.bounding_box(css(".map"))
  zoom = map.width / map_width
  water = List
      .filled_by(201, step => course.at(F64(step)))
      .min_by(place => (map.x + place.x * zoom - spot.x).abs().to_int_clamped())
    else panic("the river has steps")
  y = if is_river { map.y + water.y * zoom } else { middle_of(tab, "Flag").y }
  tab.scroll_by(css("main"), 0.0, y - spot.y)
}

test "whatever comes under a button, pressing that spot plants nothing for half a second" {
  set_time_limit(300s)
  (is_finger, is_river) = (each(true, false), each(true, false))

  // In a window this short, either can be scrolled to any spot.
  tab = open_touch_screen(390, 280)
  sequences: List<List<Text>> = [
    ["Next tide"],
    ["Go there"],
    ["Turn the page"],
    ["Plan a party", "Close"],
    ["Start over", "No"],
    ["Start over", "Yes"],
  ]

  for buttons in sequences {
    (tide, beat) = if buttons[0] == "Turn the page" { (704, 35_999) } else { (0, 4_000) }
    reopen_at(tab, tide, beat, parties: ["21 January"])
    if buttons.size == 2 { tab.click(buttons[0]) }
    button = buttons[buttons.size - 1]
    tab.hover(button)
    spot = middle_of(tab, button)
    if is_finger { tab.tap(button) } else { tab.click(button) }

    // No finger comes down twice on the very same pixel.
    again = spot.moved(-8.0, 6.0)
    bring_under(tab, again, is_river)
    wait(480ms)
    press_at(tab, again, is_finger: is_finger)
    expect (button, text_of(tab, "#flag"), tab.value("Flag")) == (button, no_flag, "0")

    wait(40ms)
    press_at(tab, again, is_finger: is_finger)
    expect (button, text_of(tab, "#flag").starts_with("Your flag is at")) == (button, true)
  }
}

test "straight after a button, a press somewhere else plants a flag, and so do the keys" {
  set_time_limit(120s)
  tab = open_touch_screen(768, 1024)
  tab.tap("Next tide")
  press_at(tab, middle_of(tab, "Flag"))
  expect text_of(tab, "#flag") == "Your flag is at 10.0 km."

  reopen_at(tab, 704, 35_999)
  tap_twice(tab, "Turn the page")
  tab.press_in("Flag", "right")
  expect text_of(tab, "#flag") == "Your flag is at 0.1 km."
}
