// The bubble that her outcry is written in.
import browser
import ./area { Area }
import ./felt { Pen }
import ./point { Point }

const tilt = -0.05
const half_height = 23.0

pub data Bubble { middle: Point, half_width: F64 }

pub fn Bubble.new(speaker: Point, words: Str) -> Bubble {
  Bubble { middle: speaker.moved(-14.0, -92.0), half_width: 24.0 + 4.2 * F64(words.size) }
}

// This leaves out the tail, and allows for the wobble of the rim.
pub fn Bubble.area(self) -> Area {
  Area {
    left: @middle.x - @half_width - 3.0,
    right: @middle.x + @half_width + 3.0,
    top: @middle.y - half_height - 3.0,
    bottom: @middle.y + half_height + 3.0,
  }
}

fn Bubble.draw_oval(self, pen: Pen) {
  rim = felt.blob(Point(0.0, 0.0), @half_width, half_height)
  felt.fill(pen, rim, felt.white)
  felt.stroke(pen, rim, felt.ink, 2.0)
}

pub fn Bubble.draw(self, pen: Pen, words: Str) {
  felt.placed(pen, @middle, tilt: tilt, () => {
    felt.shape(pen, "M-10 18 L4 44 L6 18", felt.white)
    @draw_oval(pen)
    felt.write(pen, words, Point(0.0, 6.0), 19.0)
  })
}

// Makes a hole in a canvas that lies over the bubble's, so that it shows through.
pub fn Bubble.rub_out(self, pen: Pen) {
  felt.placed(pen, @middle, tilt: tilt, () => {
    pen.global_composite_operation = :destination_out
    @draw_oval(pen)
  })
}
