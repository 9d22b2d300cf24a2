// The lane that runs south of the river, from the slipway to her door.
import ./course
import ./point { Point }

pub const slipway = course.at(0.0, 1.25)
pub const door = Point(1143.0, 366.0)

// It never doubles back, so there's one point of it due south of each point on the river.
pub const bends: List<Point> = [
  slipway, Point(176.0, 440.0), Point(196.0, 500.0), Point(240.0, 545.0), Point(330.0, 560.0),
  Point(440.0, 540.0), Point(560.0, 522.0), Point(670.0, 520.0), Point(770.0, 502.0),
  Point(880.0, 492.0), Point(990.0, 490.0), Point(1080.0, 472.0), Point(1128.0, 432.0), door,
]

// The point that's `share` of the way along a route.
fn along(route: [Point], share: F64) -> Point {
  legs = List.filled_by(route.size - 1, i => route[i].distance_to(route[i + 1]))
  var to_go = legs.sum() * share
  for i, leg in legs {
    if to_go < leg { return route[i].toward(route[i + 1], to_go / leg) }
    to_go -= leg
  }

  route[route.size - 1]
}

pub fn to_slipway(share: F64) -> Point { along(bends, 1.0 - share) }

// She wades ashore from `sunk_at`, cuts across the fields and follows the lane.
pub fn to_door(sunk_at: F64, share: F64) -> Point {
  shore = course.at(sunk_at, 1.4)
  next = bends.find_where(bend => bend.x > shore.x) else panic("her door is east of the river")
  (west, east) = (bends[next - 1], bends[next])
  stile = west.toward(east, (shore.x - west.x) / (east.x - west.x))
  along([course.at(sunk_at), shore, stile] + bends[next..], share)
}

test "wherever she sinks, the walk starts there and ends at her door" {
  for step in 1..200 {
    expect to_door(F64(step), 0.0) == course.at(F64(step))
    expect to_door(F64(step), 1.0).distance_to(door) < 0.001
  }
}
