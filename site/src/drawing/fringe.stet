// The margin, where each ride hangs as a marker stroke.
import browser
import ../rules/calendar { Month, Year, day, new_year }
import ../rules/insights { Insight }
import ../rules/moon
import ../rules/parties { Outcome }
import ../rules/rides { Ending, Ride }
import ../rules/river { home }
import ../rules/tides
import ./felt { Pen, faintly, wobble }
import ./point { Point, mix }
import ./sky

const left = 48.0
const room_for_balloons = 20.0
const top = room_for_balloons + 20.0
const room_for_moons = 38.0

pub table marker(ending: Ending) -> Literal {
  :faded       => "#2f8be0"
  :aground     => "#e8a91c"
  :blown_flat  => "#8a63d2"
  :flooded_out => "#8a5a34"
  :home        => "#e23d3d"
}

// The first strokes are fat, and they squeeze together as the year goes on.
pub data Fringe { year: Year, ride_count: Int, width: F64, height: F64 }

fn Fringe.slots(self) -> Int { min(@ride_count + 90, tides.count_in(@year)) }

fn Fringe.pitch(self) -> F64 { (@width - left - 10.0) / F64(@slots()) }

fn Fringe.x_at(self, time: Int) -> F64 {
  since_first = time - tides.time_of(tides.first_of(@year))
  left + (F64(since_first) / F64(tides.interval) + 0.5) * @pitch()
}

fn Fringe.y_at(self, distance: Int) -> F64 {
  mix(top, @height - room_for_moons, F64(distance) / F64(home))
}

fn Fringe.tip_of(self, ride: Ride) -> Point {
  Point(@x_at(tides.time_of(ride.tide)), @y_at(ride.distance))
}

// The position of the stroke that's at `x`, if one has been drawn there.
pub fn Fringe.stroke_at(self, x: F64) -> Int? {
  slot = try ((x - left) / @pitch()).floor().to_int()
  if 0 <= slot < @ride_count { slot } else { none }
}

pub fn Fringe.point_out(self, pen: Pen, ride: Ride) {
  tip = @tip_of(ride)
  felt.line(pen, Point(tip.x, top), tip, felt.ink, 2.0)
  felt.dot(pen, tip, 4.0, felt.ink)
}

pub fn Fringe.draw(self, pen: Pen, finished: [Ride], outcomes: [Outcome], insight: Insight) {
  @draw_balloons(pen, outcomes)
  @draw_guides(pen)
  for ride in finished { @draw_stroke(pen, ride) }
  felt.line(pen, Point(0.0, top), Point(@width, top), felt.red, 2.0)
  if insight.includes(:moon) { @draw_moons(pen) }
  if insight.includes(:equinox) { @draw_equinoxes(pen) }
}

fn Fringe.draw_guides(self, pen: Pen) {
  for month in Month.all {
    x = max(@x_at(new_year(@year) + month.first_day * day), left)
    felt.line(pen, Point(x, top - 14.0), Point(x, top), felt.pencil, 1.2)
    room = 56.0 * @pitch()
    title = if room > 85.0 {
      Text(month.title)
    } else if room > 36.0 {
      month.short_title()
    } else {
      Text(month.title.first_bytes(1))
    }

    felt.write(pen, title, Point(x + 5.0, top - 6.0), 14.0, color: felt.pencil, align: :left)
  }

  for (distance, label) in [(home / 2, "10 km"), (home, "home")] {
    y = @y_at(distance)
    felt.write(pen, label, Point(left - 6.0, y + 4.0), 14.0, color: felt.pencil, align: :right)
    faintly(pen, 0.4, () => {
      pen.set_line_dash([3, 6])
      felt.line(pen, Point(left, y), Point(@width, y), felt.pencil, 1.2)
    })
  }
}

fn Fringe.draw_stroke(self, pen: Pen, ride: Ride) {
  tip = @tip_of(ride)
  nib = min(max(@pitch() * 0.8, min(@pitch() + 0.2, 2.0)), tip.y - top)

  // The nib's round ends count toward the stroke's length.
  root = Point(tip.x + 0.12 * @pitch() * wobble(ride.tide), top + nib / 2.0)
  felt.line(pen, root, tip.moved(0.0, -nib / 2.0), marker(ride.ending), nib)
}

// Each floats above the months, tied to the root of its stroke. Where they'd crowd, the earlier
// ones lean to the left.
fn Fringe.draw_balloons(self, pen: Pen, outcomes: [Outcome]) {
  var rightmost = @width
  for outcome in reverse outcomes {
    root = Point(@x_at(tides.time_of(outcome.tide)), top)
    knot = Point(min(root.x, rightmost), room_for_balloons)
    felt.line(pen, root, knot, felt.pencil, 1.0)
    felt.placed(pen, knot, () => {
      if outcome.is_triumph {
        felt.shape(pen, "M0 0 C-12 -7 -8 -18 0 -18 C8 -18 12 -7 0 0 Z", felt.red)
      } else {
        // A rag is left on the string, and the scraps fly off.
        felt.fill(pen, Path2D("M0 2 L-6 -3 L-3 -4 L-4 -9 L0 -7 L3 -9 L3 -4 L8 1 L2 -1 Z"), felt.red)
        felt.sketch(
          pen,
          "M-9 -9 q-1 -3 1 -5 M-3 -18 q3 -1 5 0 M8 -15 q2 3 1 6",
          color: felt.red,
          width: 2.4,
        )
        felt.sketch(pen, "M-3 -12 l-4 -5 M4 -14 l2 -4 M6 -6 h3", width: 1.2)
      }
    })

    rightmost = knot.x - 20.0
  }
}

// Whether the strokes have got as far as this time.
fn Fringe.reaches(self, time: Int) -> Bool {
  left <= @x_at(time) <= left + F64(@ride_count) * @pitch()
}

fn Fringe.draw_moons(self, pen: Pen) {
  radius = min(@pitch() * 10.0, 8.0)
  for time in tides.moons_of(@year, @ride_count) {
    sky.draw_moon(pen, Point(@x_at(time), @y_at(home) + 13.0), radius, moon.phase(time))
  }
}

fn Fringe.draw_equinoxes(self, pen: Pen) {
  for equinox in [tides.march_equinox, tides.september_equinox] {
    time = new_year(@year) + equinox
    if not @reaches(time) { continue }
    felt.write(pen, "equinox", Point(@x_at(time), @height - 5.0), 14.0, color: felt.red)
  }
}
