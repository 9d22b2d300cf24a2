// Where the river lies on the map. Every step along its middle is equally long.
import math { pi }
import ../rules/river { Step, home, steps_a_bend }
import ./point { Point, mix }

// site/style.css gives the map its shape by the same two numbers, which have to agree.
pub const map_width = 1200.0
pub const map_height = 620.0

pub const garden = Point(1122.0, 350.0)

// The open sea is this many steps below the slipway.
pub const sea_steps = 24
const last_drawn_step = home + 42
const step_length = 8.0

// The river's heading where each bend begins, in radians clockwise from east. In between, it swings
// from one to the next as a real meander does.
const headings = [-1.0, 1.3, -1.5, 1.15, -1.55, 1.45, -1.55, 1.4, -1.3, 0.35, -0.6]

pub fn heading_at(step: F64) -> F64 {
  bends = max(step, 0.0) / F64(steps_a_bend)
  bend = bends.floor().to_int_clamped(0, headings.size - 2)
  mix(headings[bend], headings[bend + 1], (1.0 - (pi * (bends - F64(bend))).cos()) / 2.0)
}

fn trace_middle() -> List<Point> {
  var points: List<Point> = [Point(125.0, 380.0)]
  for step in 0..last_drawn_step {
    points.push(points[step].ahead(heading_at(F64(step) + 0.5), step_length))
  }

  points
}

const middle = trace_middle()

pub fn half_width(step: F64) -> F64 { mix(36.0, 19.0, step / F64(home)) }

// The point at a step, where `across` runs from -1 on her left bank to 1 on her right. A negative
// step is out in the estuary.
pub fn at(step: F64, across: F64 = 0.0) -> Point {
  if step < 0.0 { return in_estuary(min(-step / F64(sea_steps), 1.0), across) }
  in_river(step, across)
}

fn in_river(step: F64, across: F64) -> Point {
  before = step.floor().to_int_clamped(0, last_drawn_step - 1)
  center = middle[before].toward(middle[before + 1], step - F64(before))
  center.ahead(heading_at(step) + pi / 2.0, across * half_width(step))
}

// The estuary flares like a trumpet, from the river's mouth to beyond the corner of the map.
fn in_estuary(out: F64, across: F64) -> Point {
  mouth = in_river(0.0, across)
  throat = mouth.ahead(headings[0], -75.0)
  sea = Point(-260.0, 260.0).toward(Point(150.0, 900.0), (across + 1.0) / 2.0)
  mouth.toward(throat, out).toward(throat.toward(sea, out), out)
}

// A line that follows the river from the sea to the far edge of the map.
pub fn lengthwise(across: F64) -> List<Point> {
  List.filled_by((sea_steps + last_drawn_step) / 2 + 1, i => at(F64(2 * i - sea_steps), across))
}

// The parts of her garden that stick out from the round of lawn that her cottage stands on.
table Patch | left: F64 | right: F64 | top: F64 | bottom: F64 {
  back_lawn | 1122.0    | 1200.0     | 280.0    | 370.0
  flowers   | 1046.0    | 1190.0     | 360.0    | 398.0
  fence     | 1033.0    | 1191.0     | 396.0    | 420.0
  words     | 1040.0    | 1124.0     | 420.0    | 445.0
}

fn is_in_garden(spot: Point) -> Bool {
  spot.distance_to(garden) < 75.0 or Patch.all.any(patch => {
    patch.left <= spot.x <= patch.right and patch.top <= spot.y <= patch.bottom
  })
}

// The step of the river that a point is on, or very near. Her garden counts as home, right down to
// the line of the bank.
pub fn step_under(spot: Point) -> Step? {
  var nearest: Step = 0
  for step in 1..=home {
    if spot.distance_to(middle[step]) < spot.distance_to(middle[nearest]) { nearest = step }
  }

  inland = spot.distance_to(middle[nearest]) - half_width(F64(nearest))
  if inland > 2.0 and is_in_garden(spot) { return home }
  if inland <= 10.0 { nearest } else { none }
}
