// What the reader adds to the map.
import ../rules/river { Step, distance_text }
import ./area { Area }
import ./bubble { Bubble }
import ./course
import ./felt { Pen }
import ./point { Point }

// `ridden` is the flag for the ride that has begun, and `waiting` is the one for the next bore.
// `hovered` is where a click would plant one, and `recalled` is the end of an earlier ride.
// `is_home` is whether she's cheering in her garden, and `outcry` is where she's crying out.
pub data Markers {
  ridden: Step?,
  waiting: Step?,
  hovered: Step?,
  recalled: Step?,
  is_home: Bool,
  outcry: Bubble?,
}

// From this step on, a flag flies over her garden.
const near_the_garden = 190

type Kind = ridden | waiting | hovered

// `cloth` is the part that has the label. One that's bent leans aside, and flies to the left.
data Flag { kind: Kind, step: Step, is_bent: Bool, cloth: Area }

const lean_when_bent = -40.0
const usual_height = 62.0

pub fn draw(pen: Pen, markers: Markers) {
  if markers.recalled is some(step) { draw_trace(pen, step) }

  // The highest goes first, so that its pole passes behind the others' labels.
  var flags = markers.flags()
  flags.sort_with((one, other) => one.cloth.top < other.cloth.top)
  for flag in flags {
    match flag.kind {
      :ridden => flag.draw(pen, "this ride", felt.ink)
      :waiting => flag.draw(pen, "next bore", felt.red)
      :hovered => felt.faintly(pen, 0.7, () => flag.draw(pen, distance_text(flag.step), felt.red))
    }
  }

  if markers.outcry is some(speech) { speech.rub_out(pen) }
}

// Each flag flies above her outcry, or an earlier flag, if it would cover that.
fn Markers.flags(self) -> List<Flag> {
  claim every flag in result {
    if @outcry is some(speech) { not flag.cloth.overlaps(speech.area()) }
  }

  claim every later in 0..result.size {
    every earlier in 0..later { not result[later].cloth.overlaps(result[earlier].cloth) }
  }

  hovered = if @hovered == @waiting or @hovered == @ridden { none } else { @hovered }
  var flags = List<Flag>(), taken = List<Area>()
  if @outcry is some(speech) { taken.push(speech.area()) }
  for (kind, spot) in [(Kind.ridden, @ridden), (Kind.waiting, @waiting), (Kind.hovered, hovered)] {
    step = spot else continue

    // As she gets home, any flag that's in her way bends aside.
    is_bent = @is_home and step >= near_the_garden
    cloth = usual_cloth(step, is_bent).lifted_clear_of(taken)
    flags.push(Flag { kind, step, is_bent, cloth })
    taken.push(cloth)
  }

  flags
}

fn usual_cloth(step: Step, is_bent: Bool) -> Area {
  foot = course.at(F64(step))
  left = foot.x - 2.0 + if is_bent { lean_when_bent - 74.0 } else { 0.0 }
  top = foot.y - usual_height
  Area { left, right: left + 78.0, top, bottom: top + 31.0 }
}

fn Flag.draw(self, pen: Pen, label: Str, color: Str) {
  (lean, facing) = if @is_bent { (lean_when_bent, -1.0) } else { (0.0, 1.0) }
  foot = course.at(F64(@step))
  lift = foot.y - usual_height - @cloth.top
  felt.placed(pen, foot, () => {
    felt.stroke(pen, felt.blob(Point(0.0, 0.0), 9.0, 3.5), felt.white, 1.8)
    felt.placed(pen, Point(lean, -lift), facing: facing, () => {
      felt.shape(pen, "M0 -58 q18 -5 36 -1 t38 -1 l-5 12 l5 12 q-20 5 -38 1 t-36 1 Z", color)
    })

    felt.sketch(pen, "M0 0 Q{lean} -30 {lean} -40 V{-61.0 - lift}", color: felt.brown, width: 3.5)
    felt.write(pen, label, Point(lean + 36.0 * facing, -42.0 - lift), 13.5, color: felt.white)
  })
}

fn draw_trace(pen: Pen, distance: Step) {
  wake = List.filled_by(distance + 1, step => course.at(F64(step)))
  felt.stroke(pen, felt.curve(wake), felt.white, 6.0)
  felt.placed(
    pen,
    wake[distance],
    () => felt.sketch(pen, "M-8 -8 l16 16 M8 -8 l-16 16", width: 4.5),
  )
}
