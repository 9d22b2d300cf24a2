// Keeps a canvas sharp and up to date.
import browser
import ./felt { Pen }

// How often the browser has given a canvas back blank, as it does when its graphics restart.
var restorings = 0

// Paints the canvas again whenever its size or its `subject` changes, or it may have been lost. The
// pen counts in CSS pixels, and `paint` is also given the subject and the canvas's width and
// height.
pub fn keep_painted<T: Equal + Copy + Owned>(
  canvas: HTMLCanvasElement,
  subject: fn() -> T,
  paint: fn(Pen, T, F64, F64),
) {
  pen = canvas.get_context("2d") else return
  canvas.on_contextrestored(_ => @restorings += 1)
  var painted: (T, F64, F64, F64, Int)? = none
  loop {
    (width, height) = (F64(canvas.client_width), F64(canvas.client_height))
    sharpness = min(window.device_pixel_ratio, 2.0)
    wanted = (subject(), width, height, sharpness, @restorings)
    if painted != wanted {
      wipe(pen, (width * sharpness).to_int_clamped(), (height * sharpness).to_int_clamped())
      pen.scale(sharpness, sharpness)
      paint(pen, wanted.0, width, height)
      painted = wanted
    }

    _ = await Window.next_frame()
  }
}

fn wipe(pen: Pen, width: Int, height: Int) {
  if pen.canvas.width != width { pen.canvas.width = width }
  if pen.canvas.height != height { pen.canvas.height = height }
  pen.reset_transform()
  pen.clear_rect(0, 0, width, height)
  pen.line_cap = :round
  pen.line_join = :round
}
