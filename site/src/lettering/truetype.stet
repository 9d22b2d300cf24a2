// Writes the smallest TrueType font that a browser will take. Every table here is a run of 16-bit
// words, in the order that the OpenType specification gives, and a 32-bit field is two of them.

const em = 1000
const ascent = 920
const descent = 330
const bounds = [-200, -descent, em, ascent]

// A contour is a polygon, in thousandths of an em.
pub data Glyph { code: Int, advance: Int, contours: List<List<(Int, Int)>> }

type Words = List<Int>

fn long(number: Int) -> Words { [number >> 16, number & 0xffff] }

fn zeros(count: Size) -> Words { List.filled(count, 0) }

// The glyphs have to be in order of their codes.
pub fn encode(name: Str, letters: [Glyph]) -> List<u8> {
  glyphs = [Glyph { code: 0, advance: em / 2, contours: [] }] + letters
  shapes = glyphs.map(shape)
  offsets = List.filled_by(shapes.size + 1, i => 2 * shapes[..i].sum(words => words.size))
  pack([
    ("OS/2", windows_metrics()),
    ("cmap", character_map(letters.map(glyph => glyph.code))),
    ("glyf", shapes.flat_map(words => words)),
    ("head", [1, 0, 1, 0, 0, 0] + long(0x5f0f3cf5) + [1, em] + zeros(8) + bounds + [0, 8, 2, 1, 0]),
    ("hhea", [1, 0, ascent, -descent, 0, em, 0, 0, em, 1] + zeros(7) + [glyphs.size]),
    ("hmtx", glyphs.flat_map(glyph => [glyph.advance, glyph.xs().min() else 0])),
    ("loca", offsets.flat_map(long)),
    ("maxp", [1, 0, glyphs.size, 1000, 16, 0, 0, 2] + zeros(8)),
    ("name", names(name)),
    ("post", [3, 0] + zeros(14)),
  ])
}

fn Glyph.xs(self) -> Words {
  @contours.flat_map(contour => contour.map(corner => corner.0))
}

fn Glyph.ys(self) -> Words {
  @contours.flat_map(contour => contour.map(corner => corner.1))
}

fn shape(glyph: Glyph) -> Words {
  (xs, ys) = (glyph.xs(), glyph.ys())
  (some(left), some(bottom), some(right), some(top)) =
    (xs.min(), ys.min(), xs.max(), ys.max()) else return []
  ends = List.filled_by(
    glyph.contours.size,
    i => glyph.contours[..i + 1].sum(contour => contour.size) - 1,
  )

  // Each corner has a one-byte flag to say that it's on the outline, so they go two to a word.
  if xs.size % 2 != 0 { panic("a glyph needs an even number of corners") }
  flags = List.filled(xs.size / 2, 0x0101)
  [ends.size, left, bottom, right, top] + ends + [0] + flags + differences(xs) + differences(ys)
}

fn differences(numbers: [Int]) -> Words {
  List.filled_by(numbers.size, i => if i == 0 { numbers[0] } else { numbers[i] - numbers[i - 1] })
}

// The three numbers that set up a binary search of `count` entries.
fn search_hints(count: Int, entry_size: Int) -> Words {
  var depth = 0
  while (2 << depth) <= count { depth += 1 }
  range = entry_size << depth
  [range, depth, count * entry_size - range]
}

// This is format 4, with a segment for each character and one to end the list.
fn character_map(codes: [Int]) -> Words {
  edges = codes + [0xffff]
  shifts = List.filled_by(codes.size, i => i + 1 - codes[i]) + [1]
  body = [2 * edges.size]
    + search_hints(edges.size, 2)
    + edges
    + [0]
    + edges
    + shifts
    + zeros(edges.size)
  [0, 1, 3, 1] + long(12) + [4, 2 * body.size + 6, 0] + body
}

fn windows_metrics() -> Words {
  [1, em / 2, 400, 5]
    + zeros(27)
    + [0x40, 0x20, 0x7e, ascent, -descent, 0, ascent, descent]
    + long(1)
    + long(0)
}

// One name serves as the family, the style, the id, the full name and the PostScript name.
fn names(name: Str) -> Words {
  records = [1, 2, 3, 4, 6].flat_map(id => [3, 1, 0x409, id, 2 * name.size, 0])
  [0, 5, 6 + 2 * records.size] + records + name.bytes.map(byte => Int(byte))
}

fn checksum(words: [Int]) -> Int {
  Int(
    u32.wrap(
      List.filled_by(words.size / 2, i => words[2 * i] * 0x10000 + u16.wrap(words[2 * i + 1])).sum()
    )
  )
}

fn pack(tables: [(Text, Words)]) -> List<u8> {
  var directory = [1, 0, tables.size] + search_hints(tables.size, 16)
  var body = List<Int>()
  for (tag, words) in tables {
    padded = words + zeros(words.size % 2)
    offset = 12 + 16 * tables.size + 2 * body.size
    tag_number = Int(tag.bytes.be32(0) else panic("a tag has four letters"))
    directory += [tag_number, checksum(padded), offset, 2 * words.size].flat_map(long)
    body += padded
  }

  var bytes = List<u8>()
  for word in directory + body { bytes.put_be16(u16.wrap(word)) }
  bytes
}

expect search_hints(39, 2) == [64, 5, 14]
expect differences([5, 7, 3]) == [5, 2, -4]
