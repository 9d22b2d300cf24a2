// The village, and its bunting, in her garden. They all keep to the part that takes a flag for
// home.
import ../rules/parties { Guests }
import ./felt { Pen, placed, shape, sketch }
import ./point { Point }

// They stand among the flowers, which leaves her the lawn.
table Guest | feet: Point          | coat: Str   | hat: Str    | skin: Str {
  baker     | Point(1066.0, 404.0) | felt.orange | felt.purple | "#f3c095"
  child     | Point(1087.0, 411.0) | felt.red    | felt.yellow | "#a86f45"
  vicar     | Point(1109.0, 401.0) | felt.pencil | felt.red    | "#f3c095"
  miller    | Point(1131.0, 409.0) | felt.purple | felt.green  | "#d99c6b"
  postman   | Point(1153.0, 402.0) | felt.navy   | felt.orange | "#a86f45"
  landlady  | Point(1175.0, 407.0) | felt.green  | felt.pink   | "#f3c095"
}

// Each string of bunting hangs between two points.
const strings = [
  (Point(1044.0, 402.0), Point(1117.0, 402.0)),
  (Point(1148.0, 402.0), Point(1186.0, 402.0)),
  (Point(1110.0, 324.0), Point(1196.0, 318.0)),
  (Point(1126.0, 288.0), Point(1196.0, 286.0)),
]

const pennants = [felt.red, felt.blue, felt.yellow, felt.green, felt.purple]

pub fn draw(pen: Pen, guests: Guests, seconds: F64) {
  for guest in Guest.all {
    sway = (seconds * 7.0 + 2.0 * F64(Int(guest))).sin()
    hop = if guests == :cheering { 6.0 * sway.abs() } else { 0.0 }
    placed(pen, guest.feet.moved(0.0, -hop), () => guest.draw(pen, guests, sway))
  }

  sketch(pen, "M1126 303 V285 M1196 360 V283", color: felt.brown)
  for (from, to) in strings { draw_bunting(pen, from, to) }
}

// They face down the river, which is to the left.
fn Guest.draw(self, pen: Pen, mood: Guests, sway: F64) {
  (arms, mouth) = match mood {
    :waiting => ("M-4 -20 l-5 5 l5 3 M4 -20 l5 5 l-5 3", "M-3 3 h3")
    :cheering => ("M-4 -20 l-6 -4 l-1 -12 M4 -20 l6 -4 l1 -12", "M-4 2 q3 4 6 0 Z")
    :drooping => ("M-4 -19 q-5 5 -4 15 M4 -19 q4 5 3 15", "M-4 4 q2.5 -3 5 0")
  }

  sketch(pen, "M-3 0 v-9 M3 0 v-9 {arms}", width: 2.4)
  shape(pen, "M-6 -8 L-4 -21 H4 L6 -8 Z", @coat)
  (neck, tilt) = if mood == :drooping {
    (Point(-2.0, -21.0), -0.9)
  } else {
    (Point(0.0, -28.0), 0.08 * sway)
  }

  placed(pen, neck, tilt: tilt, () => {
    shape(pen, "M-6.5 0 a6.5 6.5 0 1 0 13 0 a6.5 6.5 0 1 0 -13 0", @skin)
    shape(pen, "M-4.5 -5.5 L0 -15 L4.5 -5.5 Z", @hat)
    sketch(pen, "M-3.5 -1.5 v0.3 M1 -1.5 v0.3 {mouth}", width: 1.3)
  })
}

fn draw_bunting(pen: Pen, from: Point, to: Point) {
  count = (from.distance_to(to) / 10.0).to_int_clamped(1, 20)
  knots = List.filled_by(count + 1, i => {
    share = F64(i) / F64(count)
    from.toward(to, share).moved(0.0, 24.0 * share * (1.0 - share))
  })

  for i in 0..count {
    color = pennants[i % pennants.size]
    placed(
      pen,
      knots[i].toward(knots[i + 1], 0.5),
      () => shape(pen, "M-3 0 h6 l-3 8 Z", color, edge: color),
    )
  }

  felt.stroke(pen, felt.curve(knots), felt.ink, 1.3)
}
