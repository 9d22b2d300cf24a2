// Looking at the margin. Its figures are written out here, and not taken from drawing/fringe.stet,
// so that a slip there shows.
import test_tabs { BrowserTab, css }
import ../drawing/felt
import ./ink { hex }

// How far along a margin of this width a slot's middle is. The first slot is 0.
pub fn slot_x(width: F64, slot: F64, slots: Int) -> F64 {
  48.0 + (slot + 0.5) * (width - 58.0) / F64(slots)
}

pub fn margin_width(tab: BrowserTab) -> F64 { tab.bounding_box(css("#fringe")).width }

// The balloon that floats this far along the margin.
pub fn balloon_at(tab: BrowserTab, x: F64) -> Text {
  (neck, middle) = (tab.color_at(css("#fringe"), x, 15.0), tab.color_at(css("#fringe"), x, 8.0))
  if hex(neck) == felt.red and hex(middle) == felt.red { return "whole" }
  if hex(neck) == felt.red and middle.a < 128 { return "burst" }
  expect neck.a == 0 and middle.a < 128
  "none"
}
