// The villages, and her own cottage. Each building stands on its origin.
import ./felt { Pen, placed, shape, sketch }
import ./lane
import ./point { Point }

type Building = house | barn | church | windmill | lighthouse | inn

table Village | title: Str     | x: F64 | y: F64 | landmark: Building {
  mouth       | "Mudmouth"     | 92.0   | 252.0  | :lighthouse
  sodden      | "Lower Sodden" | 318.0  | 222.0  | :church
  wading      | "Much Wading"  | 560.0  | 182.0  | :inn
  elver       | "Elver Green"  | 1000.0 | 180.0  | :windmill
  damp        | "St Damp"      | 468.0  | 592.0  | :barn
}

pub fn draw_villages(pen: Pen, is_snowy: Bool) {
  for village in Village.all {
    green = Point(village.x, village.y)
    placed(
      pen,
      green.moved(-42.0, -5.0),
      size: 0.85,
      tilt: -0.05,
      () => draw(pen, :house, felt.red, is_snowy),
    )
    placed(
      pen,
      green.moved(44.0, -2.0),
      size: 0.9,
      facing: -1.0,
      tilt: 0.04,
      () => draw(pen, :house, felt.orange, is_snowy),
    )
    placed(pen, green, () => draw(pen, village.landmark, felt.purple, is_snowy))
    felt.write(pen, village.title, green.moved(0.0, 19.0), 15.0, color: felt.brown)
  }
}

fn draw(pen: Pen, building: Building, tiles: Str, is_snowy: Bool) {
  roof = if is_snowy { felt.white } else { tiles }
  match building {
    :house => {
      shape(pen, "M-14 0 L-15 -18 L14 -19 L15 0 Z M6 -26 v-9 h5 v13", "#fff1cf")
      shape(pen, "M-19 -17 L-1 -34 L18 -18 Z", roof)
      sketch(pen, "M-8 0 v-11 h6 v11 M4 -13 h6 v6 h-6 Z", width: 1.5)
    }
    :barn => {
      shape(pen, "M-20 0 L-21 -20 L21 -21 L20 0 Z", "#d9785b")
      shape(pen, "M-24 -19 Q0 -48 24 -20 Z", roof)
      sketch(pen, "M-8 0 v-15 h16 v15 l-16 -15 m16 0 l-16 15", width: 1.5)
    }
    :church => {
      shape(pen, "M-22 0 L-21 -38 L-5 -39 L-5 -19 L23 -18 L23 0 Z", "#e6e0d4")
      shape(pen, "M-24 -38 L-12 -68 L-2 -39 Z M-5 -18 v-12 h23 l8 12 Z", roof)
      sketch(pen, "M-17 0 v-9 q4 -7 8 0 v9 M3 -6 v-7 M14 -6 v-7 M-13 -26 v-6 M-12 -68 v-9 m-4 3 h8")
    }
    :windmill => {
      shape(pen, "M-15 0 L-9 -38 L9 -38 L16 0 Z", "#fff1cf")
      shape(pen, "M-11 -38 Q0 -56 11 -38 Z", roof)
      shape(
        pen,
        "M0 -41 l22 -20 l6 7 Z M0 -41 l20 22 l-7 6 Z M0 -41 l-22 20 l-6 -7 Z M0 -41 l-20 -22 l7 -6 Z",
        felt.white,
      )
      sketch(pen, "M-4 0 v-8 q4 -6 8 0 v8")
    }
    :lighthouse => {
      shape(pen, "M-13 0 L-7 -56 L7 -56 L13 0 Z", felt.white)
      shape(
        pen,
        "M-12 -11 l23 -3 l-1 -10 l-20 3 Z M-9 -34 l18 -3 l-1 -9 l-16 3 Z M-9 -68 l9 -9 l9 9 Z",
        felt.red,
      )
      shape(pen, "M-6 -56 v-12 h12 v12 Z M-11 -56 h22", felt.yellow)
      sketch(
        pen,
        "M-14 -65 l-13 -4 M-14 -60 l-13 3 M14 -65 l13 -4 M14 -60 l13 3",
        color: felt.orange,
      )
    }
    :inn => {
      shape(pen, "M-21 0 L-22 -30 L21 -31 L20 0 Z", felt.white)
      shape(pen, "M-26 -29 L-16 -46 L17 -47 L26 -30 Z", roof)
      sketch(
        pen,
        "M-21 -16 h41 M-14 -16 l7 -13 l7 13 l7 -13 l7 13 M-4 0 v-11 h8 v11 M-15 -6 v-5 M13 -6 v-5",
        width: 1.5,
      )
    }
  }
}

pub fn draw_cottage(pen: Pen, is_snowy: Bool) {
  placed(pen, lane.door, () => {
    shape(pen, "M-31 0 L-32 -36 L33 -37 L32 0 Z M16 -58 v-14 h9 v18", "#ffd9df")
    shape(
      pen,
      "M-39 -33 Q-34 -60 -20 -62 L20 -61 Q35 -58 40 -34 Q0 -40 -39 -33 Z",
      if is_snowy { felt.white } else { "#e9b949" },
    )
    shape(pen, "M-7 0 v-18 q7 -10 14 0 v18 Z", felt.red)
    shape(pen, "M-25 -26 h12 v12 h-12 Z m6 0 v12 M14 -26 h12 v12 h-12 Z m6 0 v12", felt.yellow)
    sketch(
      pen,
      "M-22 -54 l-4 11 M-8 -55 l-2 11 M7 -55 l1 11 M21 -53 l4 10",
      color: felt.brown,
      width: 1.4,
    )
  })
}
