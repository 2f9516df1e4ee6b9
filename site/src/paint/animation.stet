// Repaints a picture of the chamber at every frame, and times the things that grow in it.
import browser
import ./chamber { chamber_height, chamber_width }
import ./pen { Pen, fresh_pen }

// `paint_frame` is given the seconds since the last frame, and the time to sway by.
pub fn on_each_frame(canvas: HTMLCanvasElement, paint_frame: fn(Pen, F64, F64)) {
  var last_frame = await Window.next_frame()
  loop {
    now = await Window.next_frame()

    // For someone who wants less motion, nothing sways, and everything has finished growing.
    is_still = Window.matches_media("(prefers-reduced-motion: reduce)")
    elapsed = if is_still { 60.0 } else { (now - last_frame) / 1000.0 }
    last_frame = now
    if sharp_pen(canvas) is some(pen) {
      paint_frame(pen, elapsed, if is_still { 0.0 } else { now / 1000.0 })
    }
  }
}

// Gives the canvas one pixel for each of the screen's. There's no pen while it's hidden.
fn sharp_pen(canvas: HTMLCanvasElement) -> Pen? {
  width = (F64(canvas.client_width) * window.device_pixel_ratio).to_int_clamped(0, 1200)
  if width == 0 { return none }
  if canvas.width != width {
    canvas.width = width
    canvas.height = (F64(width) * chamber_height / chamber_width).to_int_clamped()
  }

  fresh_pen(canvas, chamber_width)
}

// Rises from 0, overshoots, and settles at 1 within a second.
pub fn spring(seconds: F64) -> F64 {
  if seconds <= 0.0 { 0.0 } else { 1.0 - (-7.0 * seconds).exp() * (13.0 * seconds).cos() }
}
