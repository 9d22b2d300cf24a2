// The pencil case: felt-tip colors, and lines that look as if a hand drew them.
import browser
import math { tau }
import ../rules/dice
import ./point { Point }

pub type Pen = CanvasRenderingContext2D

// site/style.css repeats paper, ink, pencil, navy and the two colors of the moon, and has to agree.
pub const paper = "#fdf9ec"
pub const ink = "#26304a"
pub const pencil = "#6f6a62"
pub const white = "#fffefa"
pub const blue = "#3d9be9"
pub const pale_blue = "#8fd0fa"
pub const navy = "#1757b0"
pub const red = "#e23d3d"
pub const orange = "#f08a24"
pub const yellow = "#ffd43b"
pub const green = "#3f9a4b"
pub const brown = "#8a5a34"
pub const purple = "#8a63d2"
pub const pink = "#f7a1b5"
pub const sand = "#f8d675"
pub const ochre = "#c98a1e"
pub const mud = "#c48d48"
pub const moonlight = "#fff0a8"
pub const moon_shadow = "#4b5578"

// A number from -1 to 1 that's always the same for a seed, so that a wobble stays where it is.
pub fn wobble(seed: Int) -> F64 { F64(dice.scramble(u32.wrap(seed)) % 2001) / 1000.0 - 1.0 }

// A smooth line past the points, which misses each of them by up to `shake`.
pub fn curve(points: [Point], shake: F64 = 0.0, seed: Int = 0) -> Path2D {
  shaken = List.filled_by(points.size, i => {
    points[i].moved(wobble(seed * 997 + 2 * i) * shake, wobble(seed * 997 + 2 * i + 1) * shake)
  })

  path = Path2D()
  for i, here in shaken {
    halfway = here.toward(shaken.get(i + 1) else here, 0.5)
    path.quadratic_curve_to(here.x, here.y, halfway.x, halfway.y)
  }

  path
}

// A lumpy oval, whose ends overlap.
pub fn blob(center: Point, half_width: F64, half_height: F64, seed: Int = 0) -> Path2D {
  rim = List.filled_by(14, i => {
    angle = F64(i) * tau / 12.0
    center.moved(angle.cos() * half_width, angle.sin() * half_height)
  })

  curve(rim, shake: min(half_width, half_height) * 0.09, seed: seed)
}

pub fn stroke(pen: Pen, path: Path2D, color: Str, width: F64) {
  pen.stroke_style = color
  pen.line_width = width
  pen.stroke(path)
}

pub fn fill(pen: Pen, path: Path2D, color: Str) {
  pen.fill_style = color
  pen.fill(path, :nonzero)
}

pub fn line(pen: Pen, from: Point, to: Point, color: Str, width: F64) {
  pen.stroke_style = color
  pen.line_width = width
  pen.begin_path()
  pen.move_to(from.x, from.y)
  pen.line_to(to.x, to.y)
  pen.stroke()
}

// Draws with a pen that's running dry.
pub fn faintly(pen: Pen, strength: F64, draw: fn()) {
  pen.save()
  pen.global_alpha = pen.global_alpha * strength.clamp(0.0, 1.0)
  draw()
  pen.restore()
}

// Keeps a drawing inside the lines.
pub fn within(pen: Pen, outline: Path2D, draw: fn()) {
  pen.save()
  pen.clip(outline, :nonzero)
  draw()
  pen.restore()
}

// Draws with the origin moved to `spot`. A `facing` of -1 turns the drawing to the left.
pub fn placed(
  pen: Pen,
  spot: Point,
  size: F64 = 1.0,
  facing: F64 = 1.0,
  tilt: F64 = 0.0,
  draw: fn(),
) {
  pen.save()
  pen.translate(spot.x, spot.y)
  pen.rotate(tilt)
  pen.scale(size * facing, size)
  draw()
  pen.restore()
}

// Draws the lines of an SVG path.
pub fn sketch(pen: Pen, lines: Str, color: Str = ink, width: F64 = 2.0) {
  stroke(pen, Path2D(lines), color, width)
}

// Outlines an SVG path and colors it in, a little outside the lines.
pub fn shape(pen: Pen, lines: Str, color: Str, edge: Str = ink) {
  path = Path2D(lines)
  placed(pen, Point(0.9, 0.7), () => fill(pen, path, color))
  stroke(pen, path, edge, 1.8)
}

pub fn dot(pen: Pen, center: Point, radius: F64, color: Str) {
  line(pen, center, center.moved(0.1, 0.0), color, 2.0 * radius)
}

// Shades a rough oval, by scribbling to and fro without lifting the pen.
pub fn scribble(pen: Pen, center: Point, half_width: F64, half_height: F64, color: Str, nib: F64) {
  turns = (2.0 * half_width / nib * 1.25).to_int_clamped(2, 400)
  seed = center.x.to_int_clamped()
  corners = List.filled_by(turns + 1, turn => {
    along = 2.0 * F64(turn) / F64(turns) - 1.0
    reach = half_height * (1.08 - along.powi(4)).sqrt() * (1.0 + 0.14 * wobble(seed + turn))
    down = if turn % 2 == 0 { reach } else { -reach }
    center.moved(along * half_width - down * 0.45, down)
  })

  for turn in 0..turns { line(pen, corners[turn], corners[turn + 1], color, nib) }
}

pub fn write(
  pen: Pen,
  words: Str,
  spot: Point,
  size: F64,
  color: Str = ink,
  align: CanvasTextAlign = :center,
) {
  pen.font = "700 {size}px Felt, cursive"
  pen.text_align = align
  pen.fill_style = color
  pen.fill_text(words, spot.x, spot.y)
}
