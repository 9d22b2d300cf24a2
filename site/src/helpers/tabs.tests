// Opening the page, and taking it to the moment that a test is about.
import test_tabs { BrowserTab, open_blank_tab, wait }
import ../rules/calendar { clock_text, date_text }
import ../rules/tides { Tide }
import ./in_almanac { date_named }
import ./texts { text_of }

pub const frame = 250ms

// A first visit, which starts paused for someone who has asked for less motion.
fn open(
  width: Int,
  height: Int,
  has_touch_screen: Bool = false,
  is_paused: Bool = true,
) -> BrowserTab {
  tab = open_blank_tab()
  if has_touch_screen { tab.add_touch_screen() }
  tab.set_reduced_motion(is_paused)
  tab.resize(width, height)
  tab.set_frame_rate(4)
  tab.visit("/")
  wait(frame)
  tab
}

pub fn open_playing() -> BrowserTab { open(1280, 800, is_paused: false) }

pub fn open_paused(width: Int = 1280) -> BrowserTab { open(width, 800) }

pub fn open_touch_screen(width: Int, height: Int) -> BrowserTab {
  open(width, height, has_touch_screen: true)
}

pub fn open_phone() -> BrowserTab { open_touch_screen(390, 800) }

// The device stops asking for less motion, so the page has to pause for a reason of its own.
pub fn reload(tab: BrowserTab) {
  tab.set_reduced_motion(false)
  tab.reload()
  wait(frame)
}

pub fn play_for(tab: BrowserTab, pace: Str, time: Duration) {
  tab.click(pace)
  wait(time)
  tab.click("Pause")
  wait(frame)
}

// Leaves her waiting on the slipway, that many tides later.
pub fn skip_tides(tab: BrowserTab, count: Int) {
  for _ in 0..count { tab.press("n") }
  wait(frame)
}

// Plays a page that has just been opened up to her wait for a tide of year 1. It's slow, so use it
// where getting there is part of the test, as when a flag is to be scored or the map repainted on
// the way. Otherwise use `reopen_at`.
pub fn hurry_to(tab: BrowserTab, tide: Tide) {
  var to_go = Int(tide)

  // The gallop is broken by the ride home on tide 118.
  if tide > 118 {
    play_for(tab, "Gallop", 8500ms)
    tab.click("Next tide")
    to_go -= 119
  }

  if to_go >= 7 { play_for(tab, "Gallop", 500ms * (to_go / 7)) }
  skip_tides(tab, to_go % 7)
  time = tides.time_of(tide)
  expect text_of(tab, ".slip h2") == "Next bore: {date_text(time)}, {clock_text(time)}"
}

pub fn hurry_to_july(tab: BrowserTab) {
  hurry_to(tab, 364)
  expect text_of(tab, "#date") == "8 July"
}

// Stores a diary and reloads, which reaches any beat of any outing at once. Nothing that was done
// in the tab before is left. `outing` counts from the year's first, so in year 1 it's the tide. She
// arrives on beat 4,000, sets off on 9,000, and is done on 35,999. A flag is a tide and a step, and
// a party is a date such as "17 March".
pub fn reopen_at(
  tab: BrowserTab,
  outing: Int,
  beat: Int,
  year: Int = 1,
  flags: [(Int, Int)] = [],
  parties: [Str] = [],
) {
  planted = flags.map(((tide, step)) => "[{tide},{step}]").join(",")
  booked = parties.map(name => "{date_named(name)}").join(",")
  moment = "\"year\":{year},\"played\":{outing * 36_000 + beat}"
  tab.store(:local, "diary", "\{{moment},\"flags\":[{planted}],\"parties\":[{booked}]}")
  reload(tab)
}
