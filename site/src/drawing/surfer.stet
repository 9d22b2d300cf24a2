// The woman in the wetsuit. In each pose she faces right, with her feet on the origin.
// `sway` rocks between -1 and 1.
import ./felt { Pen, ink, placed, shape, sketch }
import ./point { Point }

const skin = "#ffd2ad"
const limb = 4.2

fn head(pen: Pen, spot: Point, is_glad: Bool, sway: F64) {
  placed(pen, spot, () => {
    sketch(
      pen,
      "M-4 -4 q-7 {sway - 4.0} -13 {2.0 * sway} M-5 -2 q-6 0 -10 {5.0 + sway}",
      color: felt.orange,
      width: 3.4,
    )
    shape(pen, "M-6 0 a6 6.4 0 1 0 12 0 a6 6.4 0 1 0 -12 0", skin)
    sketch(pen, "M-5.5 -1 Q-3 -9 5 -5", color: felt.orange, width: 3.6)
    sketch(pen, "M2.6 -1 v0.3 M0.5 2.8 q1.7 {if is_glad { 2.0 } else { -1.2 }} 3.4 0", width: 1.3)
  })
}

fn body(pen: Pen, hip: Point, shoulder: Point) {
  felt.line(pen, hip, shoulder, ink, 8.5)
  felt.line(pen, hip, shoulder, "#3fe0c5", 1.6)
}

fn board(pen: Pen, spot: Point, tilt: F64) {
  placed(pen, spot, tilt: tilt, () => {
    shape(pen, "M-21 -2 Q6 -8 25 -1 Q6 7 -21 3 Z M-16 4 l-3 5 l8 -5", felt.yellow)
    sketch(pen, "M10 -3 v5 M14 -2.5 v3.6", color: felt.red, width: 1.8)
  })
}

pub fn riding(pen: Pen, sway: F64) {
  board(pen, Point(0.0, 0.0), 0.0)
  sketch(pen, "M-10 -4 L-6 -11 L-3 -17 L6 -13 L6 -5", width: limb)
  sketch(
    pen,
    "M-15 {-29.0 + 3.0 * sway} L-7 -27 L2 -28 L10 -26 L18 {-28.0 - 3.0 * sway}",
    width: 3.4,
  )
  body(pen, Point(-3.0, -18.0), Point(1.0, -27.0))
  head(pen, Point(4.0, -37.0), true, sway)
}

pub fn waiting(pen: Pen, sway: F64) {
  board(pen, Point(-14.0, -23.0), -1.5)
  sketch(pen, "M-3 0 L0 -18 L4 0 l3 {-1.0 - sway}", width: limb)
  sketch(pen, "M-11 -26 L0 -30 L12 -34 L8 -44", width: 3.4)
  body(pen, Point(0.0, -19.0), Point(0.0, -29.0))
  head(pen, Point(1.0, -40.0), true, sway)
}

pub fn sinking(pen: Pen, progress: F64, sway: F64) {
  depth = min(progress * 4.0, 1.0)
  board(pen, Point(-24.0 * depth, -5.0 * depth), 0.7 * depth)
  shoulder = Point(0.0, 18.0 * depth - 21.0)
  placed(
    pen,
    shoulder,
    () => sketch(
      pen,
      "M{-13.0 + 3.0 * sway} -15 L-9 -3 L0 0 L9 -3 L{13.0 + 3.0 * sway} -16",
      width: 3.4,
    ),
  )
  body(pen, Point(0.0, -2.0), shoulder)
  head(pen, shoulder.moved(0.0, -10.0), false, sway)
  for ring in [1.0, 1.7] {
    spread = (11.0 + 8.0 * progress) * ring
    felt.stroke(pen, felt.blob(Point(0.0, 2.0), spread, spread / 3.0), felt.white, 1.8)
  }
}

pub fn stranded(pen: Pen, sway: F64) {
  board(pen, Point(-15.0, -20.0), 1.2 + 0.05 * sway)
  sketch(pen, "M2 -2 L12 -9 L18 -1 M2 -1 L20 2", width: limb)
  sketch(pen, "M-7 1 L-1 -13 L10 -10", width: 3.4)
  body(pen, Point(2.0, -3.0), Point(0.0, -13.0))
  head(pen, Point(1.0, -23.0), false, sway)
}

pub fn trudging(pen: Pen, sway: F64) {
  sketch(
    pen,
    "M{7.0 * sway} 0 L{2.0 + 3.0 * sway} -9 L-1 -17 L{2.0 - 3.0 * sway} -9 L{-7.0 * sway} 0",
    width: limb,
  )
  body(pen, Point(-1.0, -18.0), Point(3.0, -28.0))
  board(pen, Point(-6.0, -17.0), -0.3)
  sketch(pen, "M3 -28 L0 -14", width: 3.4)
  head(pen, Point(9.0, -35.0), false, 0.0)
  sketch(pen, "M-22 {-3.0 + 2.0 * sway} v2 M-13 {-5.0 - 2.0 * sway} v2", color: felt.blue)
}

pub fn cheering(pen: Pen, sway: F64) {
  board(pen, Point(-19.0, -20.0), -1.7)
  placed(pen, Point(0.0, -9.0 * sway.abs()), () => {
    sketch(pen, "M-8 0 L0 -18 L8 0", width: limb)
    sketch(pen, "M-15 -47 L-9 -33 L0 -29 L9 -33 L15 -47", width: 3.4)
    body(pen, Point(0.0, -19.0), Point(0.0, -29.0))
    head(pen, Point(0.0, -40.0), true, sway)
  })
}

pub fn cycling(pen: Pen, sway: F64) {
  board(pen, Point(-12.0, -30.0), -1.1)
  sketch(pen, "M-20 -8 a8 8 0 1 0 16 0 a8 8 0 1 0 -16 0 M5 -8 a8 8 0 1 0 16 0 a8 8 0 1 0 -16 0")
  sketch(pen, "M-12 -8 L-4 -19 H9 L0 -8 Z M13 -8 L8 -25", color: felt.red, width: 2.2)
  sketch(pen, "M-4 -22 L5 {-18.0 + 2.0 * sway} L1 {-8.0 + 4.0 * sway} M2 -32 L10 -25", width: 3.6)
  body(pen, Point(-4.0, -23.0), Point(1.0, -32.0))
  head(pen, Point(5.0, -41.0), true, sway)
}
