// Reading colors and handwriting from any canvas.
import math { pi }
import test_tabs { BrowserTab, TestColor, css, wait }
import ../drawing/course { map_width }
import ../drawing/point { Point }
import ../lettering/handwriting
import ./tabs { frame }

pub fn hex(color: TestColor) -> Text { "#{color.r.hex(2)}{color.g.hex(2)}{color.b.hex(2)}" }

// Where some words are written on a canvas: the middle of their line, and their size and slope.
// They're dark on a light ground, or else white on a dark one.
pub data Line { middle: Point, size: F64, tilt: F64 = 0.0, is_white: Bool = false }

// The line of some words that begin at `start`.
pub fn line_from(start: Point, words: Str, size: F64) -> Line {
  Line { middle: start.moved(handwriting.width_of(words) * size / 2.0, 0.0), size }
}

// Whether there's ink wherever her pen would have gone. `width` is how wide the canvas's
// drawing is, in the units of `line`.
pub fn has_words(
  tab: BrowserTab,
  canvas: Str,
  line: Line,
  words: Str,
  width: F64 = map_width,
) -> Bool {
  zoom = tab.bounding_box(css(canvas)).width.round() / width
  handwriting.pen_marks(words).all(mark => {
    spot = line.middle
      .ahead(line.tilt, mark.x * line.size)
      .ahead(line.tilt + pi / 2.0, mark.y * line.size)
    color = tab.color_at(css(canvas), spot.x * zoom, spot.y * zoom)
    color.a > 128 and (color.g >= 170) == line.is_white
  })
}

// Reads words while the calendar is paused. A 3 fits inside an 8, so this gives the fullest of the
// choices that fit.
pub fn read_canvas(
  tab: BrowserTab,
  canvas: Str,
  line: Line,
  choices: [Text],
  width: F64 = map_width,
) -> Text? {
  // In the usual window her pen is too fine to tell a 3 from a 9.
  tab.resize(1920, 1200, pixel_ratio: 2.0)
  wait(frame)
  fitting = choices.filter(words => has_words(tab, canvas, line, words, width: width))
  tab.resize(1280, 800)
  wait(frame)
  fitting.max_by(words => handwriting.pen_marks(words).size)
}

pub fn centimetres_up_to(most: Size) -> List<Text> { List.filled_by(most + 1, n => "{n} cm") }
