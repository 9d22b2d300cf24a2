// The cows graze beside the lane, and look up when she goes by.
import ./felt { Pen, placed, shape, sketch }
import ./point { Point }

const herd = [
  Point(622.0, 578.0), Point(752.0, 562.0), Point(842.0, 598.0), Point(922.0, 546.0),
  Point(1022.0, 590.0), Point(1092.0, 532.0),
]

pub fn draw(pen: Pen, passer_by: Point?, seconds: F64) {
  for i, spot in herd {
    nearness = passer_by.map(walker => walker.distance_to(spot)) else F64.infinity()
    facing = if i % 3 == 1 { 1.0 } else { -1.0 }
    placed(
      pen,
      spot,
      facing: facing,
      () => draw_cow(pen, nearness < 135.0, (seconds * 2.5 + F64(i)).sin()),
    )
    if nearness < 85.0 {
      felt.write(pen, "moo", spot.moved(facing * 52.0, -22.0), 15.0)
    }
  }
}

fn draw_cow(pen: Pen, is_watching: Bool, sway: F64) {
  sketch(pen, "M-15 -12 v12 M-9 -12 v11 M9 -12 v12 M15 -12 v11", width: 2.8)
  sketch(pen, "M-20 -26 q-7 4 {-5.0 + 3.0 * sway} 15")
  felt.dot(pen, Point(-4.0, -9.0), 3.6, felt.pink)
  shape(
    pen,
    "M-20 -26 Q-18 -33 0 -31 Q20 -34 20 -22 Q20 -9 6 -10 H-12 Q-23 -11 -20 -26 Z",
    felt.white,
  )
  shape(pen, "M-14 -30 q-2 9 5 9 q6 -2 4 -10 Z M4 -19 q4 -6 8 -1 q1 6 -5 6 Z", felt.ink)

  head = if is_watching { Point(23.0, -31.0) } else { Point(26.0, -12.0 + sway) }
  placed(pen, head, tilt: if is_watching { 0.0 } else { -0.4 }, () => {
    sketch(pen, "M-6 -5 l-5 1 M6 -5 l5 1 M-3 -8 l-2 -4 M3 -8 l2 -4", width: 2.4)
    shape(pen, "M-6 4 Q-8 -9 0 -9 Q8 -9 6 4 Z", felt.white)
    shape(pen, "M-7 5 a7 4.6 0 1 0 14 0 a7 4.6 0 1 0 -14 0", felt.pink)
    sketch(pen, "M-2.6 -3 v0.2 M2.6 -3 v0.2 M-2.4 5 v0.2 M2.4 5 v0.2")
  })
}
