// A finger on the slider may be planting a flag, or only scrolling the page.
import test_tabs { BrowserTab, css, wait }
import ./helpers { frame, no_flag, open_touch_screen, reload, text_of }

with test_tabs

fn flag(tab: BrowserTab) -> (Text, Text) { (text_of(tab, "#flag"), tab.value("Flag")) }

// Puts a finger that far along the slider, and moves it across the screen without lifting it.
fn drag(tab: BrowserTab, along: F64, right: F64, down: F64) {
  box = tab.bounding_box("Flag")
  (x, y) = (box.width * along, box.height / 2.0)
  tab.finger_down("Flag", x, y)
  tab.finger_move("Flag", x + right, y + down)
}

fn swipe(tab: BrowserTab, along: F64, right: F64, down: F64) {
  drag(tab, along, right, down)
  tab.finger_up()
  wait(frame)
}

test "a swipe that scrolls leaves the flag alone, and a tap or a slide plants it" {
  set_time_limit(120s)
  tab = open_touch_screen(390, 844)
  tab.scroll_by(css(".map-window"), 0.0, 1000.0)
  top = tab.bounding_box("Flag").y
  swipe(tab, 0.5, 0.0, 120.0)
  expect tab.bounding_box("Flag").y > top + 90.0 and flag(tab) == (no_flag, "0")
  expect tab.stored(:local, "diary") is none

  tab.type("Flag", "147")
  for down in [-120.0, 120.0] {
    swipe(tab, 1.0 / 3.0, 0.0, down)
    expect flag(tab) == ("Your flag is at 14.7 km.", "147")
  }

  tab.tap("Next tide")
  expect text_of(tab, "#verdict")
    == "She rode 14.7 km, right to your flag! Within 0.5 km: 1 of 1 flag."
  tab.tap("Flag")
  expect flag(tab) == ("Your flag is at 10.0 km.", "100")
  swipe(tab, 0.5, 175.0, 0.0)
  reload(tab)
  expect flag(tab) == ("Your flag is at 20.0 km.", "200")
}
