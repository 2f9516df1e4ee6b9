// Small helpers for drawing on a canvas.
import browser
import math { tau }
import ../rules/geometry { Point }

pub type Pen = CanvasRenderingContext2D

pub const serif = `"Iowan Old Style", "Palatino Linotype", Palatino, Georgia, serif`

// Wipes the canvas, and gives a pen for which it's `width` units across.
pub fn fresh_pen(canvas: HTMLCanvasElement, width: F64) -> Pen? {
  pen = try canvas.get_context("2d")
  pen.reset_transform()
  pen.clear_rect(0, 0, canvas.width, canvas.height)
  pen.scale(F64(canvas.width) / width, F64(canvas.width) / width)
  pen.line_cap = :round
  pen.line_join = :round
  pen.text_align = :center
  pen.text_baseline = :middle
  pen
}

// Whatever `paint` changes about the pen is put back afterward.
pub fn isolated(pen: Pen, paint: fn()) {
  pen.save()
  paint()
  pen.restore()
}

pub fn line(pen: Pen, path: [Point], color: Str, width: F64) {
  pen.begin_path()
  for point in path { pen.line_to(point.x, point.y) }
  pen.stroke_style = color
  pen.line_width = width
  pen.stroke()
}

pub fn dashed_line(pen: Pen, path: [Point], color: Str, width: F64) {
  pen.set_line_dash([width * 2.5, width * 3.0])
  line(pen, path, color, width)
  pen.set_line_dash(List<F64>())
}

pub fn oval(pen: Pen, center: Point, across: F64, down: F64, color: Str) {
  pen.begin_path()
  pen.ellipse(center.x, center.y, across, down, 0, 0, tau)
  pen.fill_style = color
  pen.fill()
}

pub fn disc(pen: Pen, center: Point, radius: F64, color: Str) {
  oval(pen, center, radius, radius, color)
}

pub fn write(pen: Pen, words: Str, center: Point, size: F64, color: Str, style: Str = "italic") {
  pen.font = "{style} {size}px {serif}"
  pen.fill_style = color
  pen.fill_text(words, center.x, center.y)
}
