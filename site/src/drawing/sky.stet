// The sun, the moon and the weather.
import browser
import math { pi, tau }
import ../rules/calendar { Time, day }
import ../rules/moon
import ../rules/weather { Sky, Wind }
import ./course { map_height, map_width }
import ./felt { Pen, faintly, placed, shape, sketch, wobble }
import ./land
import ./point { Point, mix }

fn share_of_day(time: Time) -> F64 { F64(time % day) / F64(day) }

// This runs from 0 at sunrise to 1 at sunset, and goes beyond them at night.
fn sun_progress(time: Time) -> F64 {
  daylight = 0.5 + 0.16 * (tau * F64(calendar.day_of_year(time) - 171) / 365.0).cos()
  (share_of_day(time) - 0.5) / daylight + 0.5
}

// The moon trails the sun by its phase, and is up for half of each day.
fn moon_progress(time: Time) -> F64 {
  2.0 * (share_of_day(time) - moon.phase(time)).floor_mod(1.0) - 0.5
}

fn darkness(time: Time) -> F64 {
  (((sun_progress(time) - 0.5).abs() - 0.46) * 5.0).clamp(0.0, 1.0)
}

fn on_arc(progress: F64) -> Point {
  Point(mix(-40.0, map_width + 40.0, progress), 100.0 - 56.0 * (pi * progress).sin())
}

pub fn draw_day_and_night(pen: Pen, time: Time) {
  faintly(pen, darkness(time), () => {
    dusk = pen.create_linear_gradient(0, 0, 0, 190)
    dusk.add_color_stop(0, "rgb(20 28 100 / 0.88)")
    dusk.add_color_stop(1, "rgb(60 90 255 / 0.2)")
    pen.fill_style = dusk
    pen.fill_rect(0, 0, map_width, map_height + 2.0)
    for i in 0..34 {
      star = Point(F64(i) * 36.0 + 15.0 * wobble(i), 48.0 + 40.0 * wobble(i + 70))
      placed(
        pen,
        star,
        size: 0.8 + 0.3 * wobble(i + 7),
        () => sketch(pen, "M-4 0 h8 M0 -4 v8", color: "#fff3b0"),
      )
    }
  })

  // They rise and set behind the hills.
  felt.within(pen, land.open_sky(), () => {
    faintly(pen, 0.4 + darkness(time), () => {
      draw_moon(pen, on_arc(moon_progress(time)).moved(0.0, 12.0), 21.0, moon.phase(time))
    })

    placed(pen, on_arc(sun_progress(time)), () => draw_sun(pen))
  })
}

fn draw_sun(pen: Pen) {
  for ray in 0..12 {
    placed(pen, Point(0.0, 0.0), tilt: F64(ray) * tau / 12.0, () => {
      sketch(pen, "M28 0 h{9.0 + 3.0 * wobble(ray)}", color: felt.orange, width: 3.0)
    })
  }

  shape(pen, "M-22 0 a22 21 0 1 0 44 0 a22 23 0 1 0 -44 0", felt.yellow, edge: felt.orange)
  sketch(pen, "M-7 -6 v2 M7 -6 v2 M-9 5 q9 9 18 0", color: felt.brown, width: 2.4)
}

// A waxing moon is lit from the right, and a waning one from the left.
pub fn draw_moon(pen: Pen, center: Point, radius: F64, phase: F64) {
  disc = Path2D()
  disc.arc(0, 0, radius, 0, tau)
  shadow_edge = (tau * phase).cos() * radius
  lit = Path2D()
  lit.arc(0, 0, radius, -pi / 2.0, pi / 2.0)
  lit.ellipse(
    0,
    0,
    shadow_edge.abs(),
    radius,
    0,
    pi / 2.0,
    -pi / 2.0,
    counterclockwise: shadow_edge > 0.0,
  )

  placed(pen, center, facing: if phase <= 0.5 { 1.0 } else { -1.0 }, () => {
    felt.fill(pen, disc, felt.moon_shadow)
    felt.fill(pen, lit, felt.moonlight)
    felt.stroke(pen, disc, felt.ink, 1.0 + radius / 20.0)
  })
}

table clouds_in(sky: Sky) -> Int {
  :clear         => 2
  :cloudy        => 5
  :rain or :snow => 7
}

pub fn draw_clouds(pen: Pen, sky: Sky, seconds: F64) {
  for i in 0..clouds_in(sky) {
    x = (F64(i) * 517.0 + 280.0 + seconds * (7.0 + 2.0 * wobble(i))).floor_mod(map_width + 160.0)
      - 80.0
    placed(pen, Point(x, 66.0 + 20.0 * wobble(i + 3)), size: 0.95 + 0.2 * wobble(i + 9), () => {
      puff = "M-40 0 C-60 -2 -54 -24 -36 -20 C-34 -42 -6 -44 2 -28 C14 -40 36 -32 33 -18 C54 -20 56 2 36 1 Z"
      shape(pen, puff, if sky == :rain { "#c3cad6" } else { felt.white }, edge: "#7f8ca6")
    })
  }

  if sky is :rain | :snow { draw_downpour(pen, sky, seconds) }
}

fn draw_downpour(pen: Pen, sky: Sky, seconds: F64) {
  fallen = seconds * if sky == :rain { 0.7 } else { 0.09 }
  for i in 0..80 {
    drop = Point(F64(i) * 15.0, mix(80.0, map_height, (wobble(i) + fallen).floor_mod(1.0)))
    if sky == :rain {
      felt.line(pen, drop, drop.moved(-2.0, 11.0), "rgb(23 87 176 / 0.4)", 1.8)
    } else {
      placed(pen, drop.moved(8.0 * (seconds + F64(i)).sin(), 0.0), () => {
        sketch(pen, "M-4 0 h8 M-2 -3.5 l4 7 M2 -3.5 l-4 7", color: "#a9c9e8", width: 1.4)
      })
    }
  }
}

// How many gusts are drawn, and how fast they go. She rides to the right.
table gusts_of(wind: Wind) -> (Int, F64) {
  :following => (4, 60.0)
  :still     => (0, 0.0)
  :headwind  => (9, -170.0)
  :gale      => (24, -460.0)
}

pub fn draw_wind(pen: Pen, wind: Wind, seconds: F64) {
  (count, speed) = gusts_of(wind)
  for i in 0..count {
    x = (F64(i) * 317.0 + seconds * speed).floor_mod(map_width + 160.0) - 80.0
    placed(pen, Point(x, 340.0 + 200.0 * wobble(i + 20)), facing: speed.sign(), () => {
      color = if speed < 0.0 { felt.purple } else { "#9db4c4" }
      sketch(
        pen,
        "M-60 0 Q-20 -6 14 0 C34 3 32 -18 20 -14 Q14 -11 19 -7 M-42 9 Q-15 4 6 9",
        color: color,
        width: 2.2,
      )
    })
  }
}

test "summer evenings are light, and winter ones are dark" {
  expect darkness(171 * day + 19 * calendar.hour) == 0.0
  expect darkness(19 * calendar.hour) == 1.0
}
