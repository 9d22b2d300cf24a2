import test_tabs { BrowserTab, css, open_blank_tab, wait }

pub const frame = 250ms

// The page starts paused for someone who has asked for less motion.
pub fn open_paused() -> BrowserTab {
  tab = open_blank_tab()
  tab.set_reduced_motion(true)
  tab.resize(1280, 800)
  tab.set_frame_rate(4)
  tab.visit("/")
  wait(frame)
  tab
}

pub fn play_for(tab: BrowserTab, pace: Str, time: Duration) {
  tab.click(pace)
  wait(time)
  tab.click("Pause")
  wait(frame)
}

pub fn text_of(tab: BrowserTab, selector: Str) -> Text { tab.texts(css(selector)).join(" | ") }
