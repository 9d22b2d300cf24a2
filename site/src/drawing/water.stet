// The river and its sandbanks, as the bore finds them at one tide.
import browser
import math { tau }
import ../rules/calendar { Time }
import ../rules/floods
import ../rules/river { Bend, Sandbank, home }
import ./course
import ./felt { Pen, curve, faintly, fill, stroke, wobble }
import ./lane
import ./point { Point }

pub fn draw(pen: Pen, time: Time) {
  flood = floods.rise_at(time)
  if flood > 0 { draw_flooded_fields(pen, flood) }

  outline = curve(course.lengthwise(-1.0) + course.lengthwise(1.0).reversed(), shake: 1.3)
  color_in(pen, outline)
  if flood > 0 { muddy(pen, outline, flood) }

  felt.within(pen, outline, () => {
    for bend in Bend.all {
      draw_sandbank(pen, river.sandbank_at(time, bend), river.cover(time, bend))
    }
  })

  stroke(pen, outline, felt.navy, 3.5)
  draw_kilometre_posts(pen)
  felt.write(pen, "the sea", Point(66.0, 596.0), 20.0, color: felt.white)
  felt.placed(pen, lane.slipway, () => {
    felt.shape(
      pen,
      "M-26 -1 L14 -3 L17 8 L-24 10 Z m10 0 l1 10 m9 -11 l1 10 m9 -11 l1 10 M-21 10 v7 M-2 9 v7",
      "#d8ab72",
    )
  })
}

fn draw_kilometre_posts(pen: Pen) {
  for step in 20..=home by 20 {
    felt.line(pen, course.at(F64(step), -0.8), course.at(F64(step), -1.15), felt.navy, 2.5)
    beyond_bank = -1.0 - 15.0 / course.half_width(F64(step))
    felt.write(
      pen,
      "{step / 10}",
      course.at(F64(step), beyond_bank).moved(0.0, 4.0),
      13.0,
      color: felt.navy,
    )
  }
}

// The river is colored in with long strokes of a broad marker, which are darker where they overlap.
fn color_in(pen: Pen, outline: Path2D) {
  fill(pen, outline, felt.pale_blue)
  faintly(pen, 0.4, () => {
    for lane in 0..6 {
      points = course.lengthwise(F64(lane) * 0.34 - 0.85)
      for first in 0..points.size - 1 by 16 {
        run = points[max(first - lane * 2, 0)..min(first + 18 - lane * 2, points.size)]
        stroke(pen, curve(run, shake: 1.8, seed: first + lane), felt.blue, 10.0)
      }
    }

    felt.within(pen, outline, () => {
      for step in 5..course.sea_steps {
        swell = List.filled_by(9, i => course.at(F64(-step), F64(i - 4) / 4.0))
        stroke(pen, curve(swell, shake: 3.5, seed: step), felt.blue, min(F64(step) - 2.0, 12.0))
      }
    })
  })
}

// Flood water is brown, until it clears in the estuary.
fn muddy(pen: Pen, outline: Path2D, flood: Int) {
  silt = pen.create_linear_gradient(70, 400, 190, 380)
  silt.add_color_stop(0, "{felt.mud}00")
  silt.add_color_stop(1, felt.mud)
  pen.fill_style = silt
  faintly(pen, 0.62 + F64(flood) / 600.0, () => pen.fill(outline, :nonzero))
}

fn draw_flooded_fields(pen: Pen, flood: Int) {
  spill = curve(course.lengthwise(0.0), shake: 5.0)
  faintly(pen, 0.3, () => stroke(pen, spill, felt.mud, 76.0 + F64(flood) * 0.4))
}

// Where a sandbank lies between the river's banks.
pub fn across_for(bank: Sandbank) -> F64 { F64(bank.side) / 280.0 }

// An oval round a bank's crest, which bends with the river.
fn contour(bank: Sandbank, steps: F64, breadth: F64) -> Path2D {
  rim = List.filled_by(22, i => {
    angle = F64(i) * tau / 20.0
    course.at(F64(bank.crest) + angle.cos() * steps, across_for(bank) + angle.sin() * breadth)
  })

  curve(rim, shake: 1.0, seed: bank.crest)
}

fn draw_sandbank(pen: Pen, bank: Sandbank, cover: Int) {
  sunken = contour(bank, 3.0 + F64(bank.top).sqrt(), 0.42 + F64(bank.top) / 80.0)
  faintly(pen, max(0.7 - F64(cover) / 250.0, 0.42), () => {
    fill(pen, sunken, "#fbeab0")
    pen.set_line_dash([1, 6])
    stroke(pen, sunken, felt.navy, 2.2)
  })

  if cover >= 0 { return }

  // The sand falls away with the square of the distance from its crest.
  dry_steps = F64(-cover).sqrt()
  breadth = 0.25 + dry_steps / 11.0
  dry = contour(bank, dry_steps + 0.6, breadth)
  fill(pen, dry, felt.sand)
  stroke(pen, dry, felt.ochre, 2.2)
  for grain in 0..2 - cover {
    spot = course.at(
      F64(bank.crest) + wobble(grain) * dry_steps * 0.8,
      across_for(bank) + wobble(grain + 50) * breadth * 0.55,
    )
    felt.dot(pen, spot, 0.9, felt.ochre)
  }
}
