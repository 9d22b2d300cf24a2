// A finger on the slider may be planting a flag, or only scrolling the page.
import test_tabs { BrowserTab, css, wait }
import ./helpers/tabs { frame, open_touch_screen, reload }
import ./helpers/texts { no_flag, text_of }

with test_tabs

fn flag(tab: BrowserTab) -> (Text, Text) { (text_of(tab, "#flag"), tab.value("Flag")) }

// Puts a finger that far along the slider, and moves it across the screen without lifting it.
fn drag(tab: BrowserTab, along: F64, right: F64, down: F64) {
  box = tab.bounding_box("Flag")
  (x, y) = (box.width * along, box.height / 2.0)
  tab.finger_down("Flag", x, y)
  tab.finger_move("Flag", x + right, y + down)
}

fn swipe(tab: BrowserTab, along: F64, right: F64, down: F64) {
  drag(tab, along, right, down)
  tab.finger_up()
  wait(frame)
}

test "a swipe that scrolls leaves the flag alone, and a tap or a slide plants it" {
  set_time_limit(120s)
  tab = open_touch_screen(390, 844)
  tab.scroll_by(css(".map-window"), 0.0, 1000.0)
  top = tab.bounding_box("Flag").y
  swipe(tab, 0.5, 0.0, 120.0)
  expect tab.bounding_box("Flag").y > top + 90.0 and flag(tab) == (no_flag, "0")
  expect tab.stored(:local, "diary") is none

  tab.type("Flag", "147")
  for down in [-120.0, 120.0] {
    swipe(tab, 1.0 / 3.0, 0.0, down)
    expect flag(tab) == ("Your flag is at 14.7 km.", "147")
  }

  tab.tap("Next tide")
  expect text_of(tab, "#verdict")
    == "She rode 14.7 km, right to your flag! Within 0.5 km: 1 of 1 flag."

  // The words above it get shorter as it's planted, which `tap` would take for a miss.
  swipe(tab, 0.5, 0.0, 0.0)
  expect flag(tab) == ("Your flag is at 10.0 km.", "100")
  swipe(tab, 0.5, 175.0, 0.0)
  reload(tab)
  expect flag(tab) == ("Your flag is at 20.0 km.", "200")
}

test "a finger that goes any way either scrolls the page or takes the flag with it, and never both" {
  set_time_limit(300s)
  tab = open_touch_screen(each(320, 768), 568)
  for right in [-60.0, -20.0, 0.0, 20.0, 60.0] {
    for down in [-60.0, -20.0, 0.0, 20.0, 60.0] {
      tab.type("Flag", "7")
      tab.scroll_by(css(".slip h2"), 0.0, tab.bounding_box("Flag").y - 400.0)
      box = tab.bounding_box("Flag")
      drag(tab, 0.5, right, down)
      (has_scrolled, under_way) = (tab.bounding_box("Flag").y != box.y, flag(tab))
      tab.finger_up()
      wait(frame)
      if right.abs() != down.abs() { expect has_scrolled == (down.abs() > right.abs()) }
      if has_scrolled {
        expect under_way == ("Your flag is at 0.7 km.", "7") and flag(tab) == under_way
      } else {
        step = tab.value("Flag").to_int() else panic("it's a number")
        expect F64(step).is_near(100.0 + 200.0 * right / box.width, 4.0)
        expect text_of(tab, "#flag") == "Your flag is at {step / 10}.{step % 10} km."

        // A plain slide shows its distance before the finger lifts.
        if right.abs() == 60.0 and down.abs() < 60.0 { expect under_way == flag(tab) }
      }
    }
  }
}

test "a second finger that lands while the first is scrolling plants nothing, and nor does a call" {
  set_time_limit(120s)
  tab = open_touch_screen(390, 844)
  tab.finger_down(css("#verdict"), 50.0, 5.0)
  tab.finger_move(css("#verdict"), 50.0, -35.0)
  tab.finger_down("Flag", 200.0, 12.0, finger: 2)
  tab.finger_up()
  tab.finger_move("Flag", 260.0, 12.0, finger: 2)
  tab.finger_up(finger: 2)
  expect flag(tab) == (no_flag, "0")

  tab.finger_down("Flag", 200.0, 12.0)
  tab.cancel_touch()
  expect flag(tab) == (no_flag, "0")
}

test "the keys and the mouse plant at once, even after a swipe" {
  set_time_limit(120s)
  tab = open_touch_screen(390, 844)
  tab.scroll_by(css(".map-window"), 0.0, 1000.0)
  swipe(tab, 0.5, 0.0, 20.0)
  tab.press_in("Flag", "right")
  expect flag(tab) == ("Your flag is at 0.1 km.", "1")

  swipe(tab, 0.5, 0.0, 20.0)
  tab.hover("Flag")
  tab.pointer_down()
  expect flag(tab) == ("Your flag is at 10.0 km.", "100")
  tab.point_at("Flag", 360.0, 40.0)
  expect flag(tab) == ("Your flag is at 20.0 km.", "200")
}
