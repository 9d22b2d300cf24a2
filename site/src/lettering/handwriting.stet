// Makes a font of her handwriting as the page opens, for the markup and the canvases to share.
import browser
import ./alphabet { Letter }
import ./nib
import ./truetype { Glyph }

// One square of the copybook is this many thousandths of an em.
const square = 48.0
const slant = 0.07

fn to_font_units(squares: F64) -> Int { (squares * square).round().to_int_clamped() }

fn ink(letter: Letter, radius: F64) -> Glyph {
  gap = radius + 0.65
  width = letter.strokes.flat_map(stroke => stroke.map(spot => spot.x)).max() else 3.4
  contours = letter.strokes.map(stroke => {
    nib.outline(stroke, radius)
      .map(edge => (to_font_units(gap + edge.x + edge.y * slant), to_font_units(edge.y + 0.5)))
  })

  Glyph { code: Int(letter.character), advance: to_font_units(width + 2.0 * gap), contours }
}

pub fn install() {
  for (weight, radius) in [("400", 0.95), ("700", 1.25)] {
    font = truetype.encode("Felt{weight}", alphabet.letters().map(letter => ink(letter, radius)))
    document.fonts.add(FontFace("Felt", Uint8Array(font), weight: weight))
  }
}
