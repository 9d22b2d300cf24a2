// Turns the path of a round nib into the outline of the ink that it leaves.
import math { pi }
import ../drawing/point { Point }

const samples_a_span = 5

pub fn outline(stroke: [Point], radius: F64) -> List<Point> {
  path = smoothed(stroke)
  one_side(path, radius) + one_side(path.reversed(), radius)
}

// A Catmull-Rom curve through the points.
fn smoothed(points: [Point]) -> List<Point> {
  var curve: List<Point> = [points[0]]
  for i in 0..points.size - 1 {
    (before, from) = (points[max(i - 1, 0)], points[i])
    (to, after) = (points[i + 1], points[min(i + 2, points.size - 1)])
    leaving = from.moved((to.x - before.x) / 5.0, (to.y - before.y) / 5.0)
    arriving = to.moved((from.x - after.x) / 5.0, (from.y - after.y) / 5.0)
    for sample in 1..=samples_a_span {
      t = F64(sample) / F64(samples_a_span)
      between = leaving.toward(arriving, t)
      early = from.toward(leaving, t).toward(between, t)
      late = between.toward(arriving.toward(to, t), t)
      curve.push(early.toward(late, t))
    }
  }

  curve
}

// Runs along the left of a path, and round its tip.
fn one_side(path: [Point], radius: F64) -> List<Point> {
  var edge = List<Point>(), heading = 0.0
  for i, here in path {
    (behind, ahead) = (path[max(i - 1, 0)], path[min(i + 1, path.size - 1)])
    heading = (ahead.y - behind.y).atan2(ahead.x - behind.x)
    edge.push(here.ahead(heading + pi / 2.0, radius))
  }

  for turn in [0.3, 0.1, -0.1, -0.3] {
    edge.push(path[path.size - 1].ahead(heading + turn * pi, radius))
  }

  edge
}

test "the ink reaches as far on every side of a stroke" {
  for edge in outline([Point(0.0, 0.0), Point(10.0, 0.0)], 2.0) {
    expect edge.distance_to(Point(edge.x.clamp(0.0, 10.0), 0.0)).is_near(2.0, 0.001)
  }
}
