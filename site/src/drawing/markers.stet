// What the reader adds to the map.
import ../rules/river { Step, distance_text }
import ./course
import ./felt { Pen }
import ./point { Point }

// `ridden` is the flag for the ride that has begun, and `waiting` is the one for the next bore.
// `hovered` is where a click would plant one, and `recalled` is the end of an earlier ride.
// `is_home` is whether she's cheering in her garden.
pub data Markers { ridden: Step?, waiting: Step?, hovered: Step?, recalled: Step?, is_home: Bool }

// From this step on, a flag flies over her garden.
const near_the_garden = 190

pub fn draw(pen: Pen, markers: Markers) {
  if markers.recalled is some(step) { draw_trace(pen, step) }
  if markers.ridden is some(step) { markers.draw_flag(pen, step, "this ride", felt.ink) }
  if markers.hovered is some(step) and step != markers.waiting and step != markers.ridden {
    felt.faintly(pen, 0.7, () => markers.draw_flag(pen, step, distance_text(step), felt.red))
  }

  if markers.waiting is some(step) { markers.draw_flag(pen, step, "next bore", felt.red) }
}

// As she gets home, any flag that's in her way bends aside, and flies to the left.
fn Markers.draw_flag(self, pen: Pen, step: Step, label: Str, color: Str) {
  (lean, facing) = if @is_home and step >= near_the_garden { (-40.0, -1.0) } else { (0.0, 1.0) }
  felt.placed(pen, course.at(F64(step)), () => {
    felt.stroke(pen, felt.blob(Point(0.0, 0.0), 9.0, 3.5), felt.white, 1.8)
    felt.placed(pen, Point(lean, 0.0), facing: facing, () => {
      felt.shape(pen, "M0 -58 q18 -5 36 -1 t38 -1 l-5 12 l5 12 q-20 5 -38 1 t-36 1 Z", color)
    })

    felt.sketch(pen, "M0 0 Q{lean} -30 {lean} -40 V-61", color: felt.brown, width: 3.5)
    felt.write(pen, label, Point(lean + 36.0 * facing, -42.0), 13.5, color: felt.white)
  })
}

fn draw_trace(pen: Pen, distance: Step) {
  wake = List.filled_by(distance + 1, step => course.at(F64(step)))
  felt.stroke(pen, felt.curve(wake), felt.white, 6.0)
  felt.placed(
    pen,
    wake[distance],
    () => felt.sketch(pen, "M-8 -8 l16 16 M8 -8 l-16 16", width: 4.5),
  )
}
