// A place on the paper. y grows downward.
pub data Point { x: F64, y: F64 }

pub fn Point.new(x: F64, y: F64) -> Point { Point { x, y } }

pub fn Point.moved(self, right: F64, down: F64) -> Point { Point(@x + right, @y + down) }

pub fn Point.ahead(self, heading: F64, distance: F64) -> Point {
  @moved(heading.cos() * distance, heading.sin() * distance)
}

pub fn Point.distance_to(self, other: Point) -> F64 { (other.x - @x).hypot(other.y - @y) }

pub fn mix(from: F64, to: F64, share: F64) -> F64 { from + (to - from) * share }

pub fn Point.toward(self, other: Point, share: F64) -> Point {
  Point(mix(@x, other.x, share), mix(@y, other.y, share))
}

expect Point(0.0, 0.0).toward(Point(8.0, 4.0), 0.25) == Point(2.0, 1.0)
