// A slice through a bend, as if the river had been cut across with a spade.
import browser
import ./felt { Pen }
import ./point { Point }

const surface = 38.0

// Depths are in centimetres. `cover` is the water over the sand, and is negative if that's bare.
pub data Section { pool: Int, cover: Int, is_in_flood: Bool }

// Depths are squashed, so that a few centimetres of sand can be seen beside metres of water.
fn y_at(depth: Int) -> F64 { surface + 3.2 * F64(depth.abs()).sqrt().copysign(F64(depth)) }

pub fn Section.pool_text(self) -> Text { "{@pool / 100}.{(@pool % 100).zero_pad(2)} m" }

// The drawing is 240 wide and 120 high.
pub fn Section.draw(self, pen: Pen) {
  (floor, crest) = (y_at(@pool), y_at(@cover))
  felt.shape(
    pen,
    "M10 {surface} H230 V118 H10 Z",
    if @is_in_flood { felt.mud } else { felt.pale_blue },
    edge: felt.navy,
  )
  felt.shape(
    pen,
    "M88 118 V{floor} C126 {floor} 124 {crest} 166 {crest} S205 {crest + 24.0} 230 {crest + 24.0} V118 Z",
    felt.sand,
    edge: felt.ochre,
  )
  felt.shape(
    pen,
    "M-3 123 V18 H16 C24 60 26 {floor} 68 {floor} C110 {floor} 120 112 180 108 S216 50 224 18 H243 V123 Z",
    "#d9bf98",
    edge: felt.brown,
  )
  felt.sketch(
    pen,
    "M0 17 H16 M224 17 H240 M8 17 l-2 -7 M11 17 l2 -8 M231 17 l-2 -8 M234 17 l2 -6",
    color: felt.green,
    width: 2.6,
  )

  felt.sketch(pen, "M62 {surface} V{floor} m-4 -6 l4 6 l4 -6", color: felt.red)
  felt.write(pen, @pool_text(), Point(62.0, surface - 6.0), 16.0, color: felt.red)
  felt.sketch(pen, "M166 {surface} m-4 0 h8 m-4 0 V{crest} m-4 0 h8", color: felt.red)
  felt.write(
    pen,
    "{@cover.abs()} cm",
    Point(166.0, min(surface, crest) - 6.0),
    16.0,
    color: felt.red,
  )
  felt.shape(pen, "M76 54 q9 -8 18 0 l6 -4 v8 l-6 -4 q-9 8 -18 0 Z m5 -1 h0.2", felt.orange)
}
