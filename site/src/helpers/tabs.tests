// Opening the page, and taking it to the moment that a test is about.
import test_tabs { BrowserTab, open_blank_tab, wait }
import ../rules/calendar { clock_text, date_text }
import ../rules/tides { Tide }
import ./texts { text_of }

pub const frame = 250ms

// The page starts paused for someone who has asked for less motion.
pub fn open_paused() -> BrowserTab {
  tab = open_blank_tab()
  tab.set_reduced_motion(true)
  tab.resize(1280, 800)
  tab.set_frame_rate(4)
  tab.visit("/")
  wait(frame)
  tab
}

pub fn open_phone() -> BrowserTab {
  tab = open_paused()
  tab.resize(390, 800)
  wait(frame)
  tab
}

pub fn open_touch_screen(width: Int, height: Int) -> BrowserTab {
  tab = open_blank_tab()
  tab.add_touch_screen()
  tab.set_reduced_motion(true)
  tab.resize(width, height)
  tab.set_frame_rate(4)
  tab.visit("/")
  wait(frame)
  tab
}

// The device stops asking for less motion, so the page has to pause for a reason of its own.
pub fn reload(tab: BrowserTab) {
  tab.set_reduced_motion(false)
  tab.reload()
  wait(frame)
}

pub fn play_for(tab: BrowserTab, pace: Str, time: Duration) {
  tab.click(pace)
  wait(time)
  tab.click("Pause")
  wait(frame)
}

// Leaves her waiting on the slipway, that many tides later.
pub fn skip_tides(tab: BrowserTab, count: Int) {
  for _ in 0..count { tab.press("n") }
  wait(frame)
}

// Takes a page that has just been opened to her wait for a tide of year 1.
pub fn hurry_to(tab: BrowserTab, tide: Tide) {
  var to_go = Int(tide)

  // The gallop is broken by the ride home on tide 118.
  if tide > 118 {
    play_for(tab, "Gallop", 8500ms)
    tab.click("Next tide")
    to_go -= 119
  }

  if to_go >= 7 { play_for(tab, "Gallop", 500ms * (to_go / 7)) }
  skip_tides(tab, to_go % 7)
  time = tides.time_of(tide)
  expect text_of(tab, ".slip h2") == "Next bore: {date_text(time)}, {clock_text(time)}"
}

pub fn hurry_to_july(tab: BrowserTab) {
  hurry_to(tab, 364)
  expect text_of(tab, "#date") == "8 July"
}

// Opens a diary of year 1 at a beat of a tide's outing. `rest` is the JSON for its other fields.
pub fn reopen_at(tab: BrowserTab, tide: Tide, beat: Int, rest: Str = `"flags":[]`) {
  tab.store(:local, "diary", "\{\"year\":1,\"played\":{tide * 36_000 + beat},{rest}}")
  reload(tab)
}
