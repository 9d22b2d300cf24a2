// The hills, fields, trees and garden, in the colors of the month.
import browser
import ../rules/calendar { Month }
import ./buildings
import ./course { map_width }
import ./felt { Pen, curve, faintly, placed, scribble, sketch, stroke, wobble }
import ./lane
import ./point { Point }

// Each field is the middle of an oval, its half width and its half height.
const fields = [
  (80.0, 225.0, 85.0, 62.0), (290.0, 215.0, 115.0, 48.0), (520.0, 205.0, 110.0, 42.0),
  (770.0, 182.0, 120.0, 30.0), (1060.0, 175.0, 125.0, 32.0), (312.0, 335.0, 40.0, 52.0),
  (550.0, 312.0, 42.0, 50.0), (765.0, 300.0, 26.0, 58.0), (980.0, 280.0, 42.0, 52.0),
  (445.0, 455.0, 42.0, 55.0), (665.0, 430.0, 36.0, 62.0), (872.0, 415.0, 40.0, 55.0),
  (235.0, 590.0, 75.0, 22.0), (690.0, 578.0, 135.0, 36.0), (1010.0, 558.0, 175.0, 50.0),
]

const trees = [
  (192.0, 206.0), (218.0, 222.0), (420.0, 190.0), (446.0, 204.0), (312.0, 345.0), (545.0, 296.0),
  (566.0, 330.0), (738.0, 184.0), (768.0, 196.0), (796.0, 178.0), (975.0, 292.0),
  (1120.0, 186.0), (1152.0, 196.0), (440.0, 465.0), (662.0, 410.0), (872.0, 402.0), (182.0, 590.0),
  (1172.0, 500.0),
]

table grass(month: Month) -> Str {
  :december or :january or :february => "#9dc7b8"
  :march or :april                   => "#9bd95b"
  :may or :june                      => "#62c24e"
  :july or :august                   => "#e2cb45"
  :september                         => "#b9c24a"
  :october or :november              => "#d9a35a"
}

table leaves(month: Month) -> Str? {
  :december or :january or :february => none
  :march                             => "#b4e06a"
  :april                             => felt.pink
  :may or :june or :july or :august  => felt.green
  :september                         => "#9aae35"
  :october                           => felt.orange
  :november                          => "#c8552d"
}

pub fn draw(pen: Pen, month: Month) {
  draw_hills(pen, month)
  for (x, y, half_width, half_height) in fields {
    faintly(pen, 0.22, () => scribble(pen, Point(x, y), half_width, half_height, grass(month), 9.0))
    draw_tufts(pen, Point(x, y), half_width, half_height)
  }

  draw_lane(pen)
  for i, (x, y) in trees {
    placed(
      pen,
      Point(x, y),
      size: 1.0 + 0.18 * wobble(i),
      tilt: 0.08 * wobble(i + 40),
      () => draw_tree(pen, month),
    )
  }

  buildings.draw_villages(pen, month == :february)
  draw_garden(pen, month)
}

const skyline = List.filled_by(42, i => {
  x = F64(i) * map_width / 40.0 - 15.0
  Point(x, 136.0 - x / 50.0 - 17.0 * (x / 58.0).sin() - 9.0 * (x / 131.0).cos())
})

fn ridge(lift: F64) -> Path2D {
  curve(skyline.map(spot => spot.moved(0.0, -lift)), shake: 1.5, seed: 1)
}

// All that's above the line of the hills.
pub fn open_sky() -> Path2D {
  outline = ridge(2.0)
  outline.line_to(map_width + 15.0, 0)
  outline.line_to(-15, 0)
  outline
}

fn draw_hills(pen: Pen, month: Month) {
  faintly(pen, 0.13, () => scribble(pen, Point(600.0, 30.0), 760.0, 46.0, felt.blue, 13.0))
  faintly(pen, 0.35, () => {
    stroke(pen, curve(skyline.map(spot => spot.moved(2.0, 7.0)), shake: 2.0), grass(month), 13.0)
  })

  stroke(pen, ridge(0.0), felt.green, 2.5)
}

fn draw_tufts(pen: Pen, center: Point, half_width: F64, half_height: F64) {
  seed = center.x.to_int_clamped() * 20
  for i in 0..(half_width / 22.0).to_int_clamped() {
    spot = center.moved(wobble(seed + i) * half_width, wobble(seed + i + 10) * half_height)
    placed(
      pen,
      spot,
      () => sketch(pen, "M-3 0 l-2 -5 M0 0 v-7 M3 0 l3 -5", color: "#7fb377", width: 1.5),
    )
  }
}

fn draw_lane(pen: Pen) {
  track = curve(lane.bends)
  stroke(pen, track, "#efdfb9", 13.0)
  faintly(pen, 0.6, () => {
    pen.set_line_dash([5, 9])
    stroke(pen, track, felt.brown, 1.8)
  })
}

fn draw_tree(pen: Pen, month: Month) {
  sketch(pen, "M0 0 Q2 -14 0 -26", color: felt.brown, width: 4.0)
  sketch(
    pen,
    "M0 -16 l-10 -12 l-1 -7 m1 7 l-6 -1 M1 -19 l10 -11 l5 -1 m-5 1 l0 -7 M0 -26 l-1 -15",
    color: felt.brown,
  )
  color = leaves(month) else return
  faintly(pen, 0.6, () => scribble(pen, Point(0.0, -31.0), 14.0, 11.0, color, 6.0))
  stroke(pen, felt.blob(Point(0.0, -31.0), 20.0, 17.0), color, 2.5)
}

fn draw_garden(pen: Pen, month: Month) {
  faintly(pen, 0.4, () => scribble(pen, course.garden, 62.0, 54.0, grass(month), 9.0))
  buildings.draw_cottage(pen, month == :february)
  for i, color in [
    felt.red,
    felt.purple,
    felt.orange,
    felt.pink,
    felt.red,
    felt.purple,
    felt.orange,
  ] {
    x = 1054.0 + F64(i) * 15.0 + if i > 4 { 38.0 } else { 0.0 }
    placed(pen, Point(x, 394.0 + 3.0 * wobble(i)), () => {
      sketch(pen, "M0 0 v-11 M0 -2 l-4 -4 M0 -3 l4 -4", color: felt.green)
      if month.season != :winter { felt.dot(pen, Point(0.0, -14.0), 5.0, color) }
      felt.dot(pen, Point(0.0, -14.0), 1.9, felt.yellow)
    })
  }

  for post in 0..14 {
    is_gate = post is 8..=9
    foot = Point(1040.0 + F64(post) * 11.0, 416.0 + wobble(post))
    if not is_gate {
      felt.line(pen, foot, foot.moved(wobble(post + 9), -16.0), felt.brown, 2.6)
    }
  }

  sketch(pen, "M1036 407 h84 M1147 407 h41", color: felt.brown)
  placed(
    pen,
    Point(1082.0, 436.0),
    tilt: -0.05,
    () => felt.write(pen, "my garden", Point(0.0, 0.0), 16.0, color: felt.red),
  )
}
