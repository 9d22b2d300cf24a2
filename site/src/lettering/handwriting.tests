import test_tabs { css, open_tab }
import ../drawing/point { Point }

const bold = 1.25
const letters = alphabet.letters()

fn letter_for(byte: u8) -> Letter {
  letters.first_where(letter => letter.character == Char(byte)) else panic("no such letter")
}

// The points that her pen goes through to write some words, in ems from the middle of their line.
pub fn pen_marks(words: Str) -> List<Point> {
  var marks = List<Point>(), width = 0.0
  for byte in words.bytes {
    letter = letter_for(byte)
    for spot in letter.strokes.flat_map(stroke => stroke) {
      across = bold + 0.65 + spot.x + spot.y * slant
      marks.push(Point(width + across * square, -(spot.y + 0.5) * square))
    }

    width += F64(ink(letter, bold).advance)
  }

  marks.map(mark => Point((mark.x - width / 2.0) / 1000.0, mark.y / 1000.0))
}

// How wide some words are, in ems.
pub fn width_of(words: Str) -> F64 {
  F64(words.bytes.sum(byte => ink(letter_for(byte), bold).advance)) / 1000.0
}

// A browser that refuses a font says nothing, and uses another.
test "the browser writes in her hand" with test_tabs {
  advances = "1 January".bytes.sum(byte => ink(letter_for(byte), bold).advance)
  font_size = 20.8
  expect open_tab("/")
    .bounding_box(css("#date")).width
    .is_near(F64(advances) * font_size / 1000.0, 0.5)
}
