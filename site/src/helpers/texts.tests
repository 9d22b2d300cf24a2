// Reading what the page says, apart from its canvases.
import test_tabs { BrowserTab, css }

pub const no_flag = "Where will she sink? Click the river to plant a flag, or slide one."
pub const no_score = "Click a bend's name to peek at its depth."
pub const not_kept = "Your place isn't being kept: the browser won't store it."

pub fn text_of(tab: BrowserTab, selector: Str) -> Text { tab.texts(css(selector)).join(" | ") }

pub fn is_paused_at(tab: BrowserTab, pace: Str) -> Bool {
  tab.is_visible("Play") and text_of(tab, "[aria-pressed=true]") == pace
}

pub fn strokes(tab: BrowserTab) -> Int? {
  (try tab.attribute(css("#fringe"), "aria-valuemax")).to_int()
}

pub fn newest_entry(tab: BrowserTab) -> Text { text_of(tab, "article:first-of-type h3") }

pub fn news(tab: BrowserTab) -> Text { text_of(tab, "#parties p") }
