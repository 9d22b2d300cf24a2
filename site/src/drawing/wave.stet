// The bore itself, and the tide that fills the river behind it.
import browser
import ../rules/rides { Bore }
import ../rules/river { home }
import ./course { sea_steps }
import ./felt { Pen, curve, placed, wobble }
import ./point { Point, mix }

pub const face_color = "#c4ecff"

// Darkens the river from the sea up to `front`.
pub fn draw_tide(pen: Pen, front: F64) {
  var left = List<Point>(), right = List<Point>()
  for i in 0..=120 {
    step = mix(F64(-sea_steps), front, F64(i) / 120.0)
    left.push(course.at(step, -1.0))
    right.push(course.at(step, 1.0))
  }

  felt.faintly(pen, 0.38, () => felt.fill(pen, curve(left + right.reversed()), felt.navy))
}

// The wave gathers itself as the estuary narrows, and then wears away.
fn height_at(bore: Bore, front: F64) -> F64 {
  if front < 0.0 { return F64(bore.height) * (1.0 + front / F64(sea_steps)) }
  F64(max(bore.height_at(front.to_int_clamped(0, home)), 0))
}

pub fn draw_crest(pen: Pen, bore: Bore, front: F64, seconds: F64) {
  height = height_at(bore, front)
  churn = (seconds * 9.0).to_int_clamped() * 40
  for i in 0..20 {
    froth = course.at(front - 1.5 + 1.4 * wobble(churn + i), F64(i) / 10.5 - 0.9)
    felt.dot(pen, froth, 1.2 + height / 60.0 * wobble(churn + i + 20).abs(), felt.white)
  }

  tilt = if front < 0.0 { -0.2 } else { course.heading_at(front) * 0.2 }
  placed(pen, course.at(front).moved(-10.0, 6.0), size: 0.14 + height / 125.0, tilt: tilt, () => {
    felt.shape(
      pen,
      "M-62 0 C-42 -8 -44 -52 -14 -54 C0 -55 8 -44 3 -36 C-6 -44 -19 -36 -17 -22 C-15 -8 -4 -2 12 0",
      face_color,
      edge: felt.navy,
    )
    felt.sketch(pen, "M-46 -5 C-36 -14 -37 -32 -27 -41 M-32 -4 Q-26 -12 -27 -24", color: felt.blue)
    for i, (x, y) in [
      (-29.0, -48.0), (-21.0, -53.0), (-12.0, -54.0), (-4.0, -51.0), (2.0, -45.0), (4.0, -38.0),
    ] {
      radius = 4.6 + 1.3 * wobble(churn + i)
      felt.dot(pen, Point(x + 0.8, y - 1.2), radius, felt.navy)
      felt.dot(pen, Point(x, y), radius, felt.white)
    }
  })
}
