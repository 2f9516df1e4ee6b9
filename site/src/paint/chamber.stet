// The examination chamber, whose floor mirrors whatever is drawn on the slate.
import browser
import math { pi, tau }
import ../rules/geometry { Point, path_of }
import ../rules/stroke { Stroke }
import ./cartoon { curve, ink, is_blinking, ivory, patch }
import ./pen { Pen, disc, isolated, line, oval }

pub const chamber_width = 400.0
pub const chamber_height = 600.0
pub const floor_center = Point(200.0, 520.0)

// A demon is this much larger in the chamber than in its portrait.
const demon_scale = 1.08

const doorway = "M90 440 V220 Q90 110 200 56 Q310 110 310 220 V440"

pub fn paint_chamber(pen: Pen, seconds: F64) {
  paint_wall(pen)
  curve(pen, doorway, color: "#1b1324", width: 36.0)
  curve(pen, doorway, color: "#473657", width: 28.0)
  patch(pen, doorway, "#0e0914")
  patch(pen, "M0 440 H400 V600 H0 Z", "#211a2b")
  for y in [440, 468, 510, 568] { curve(pen, "M0 {y} H400", color: "#181220", width: 2.0) }
  for i in -3..=3 {
    curve(pen, "M{200 + i * 62} 440 L{200 + i * 130} 600", color: "#181220", width: 2.0)
  }

  for (x, y, height) in [
    (34.0, 456.0, 58.0), (60.0, 462.0, 32.0), (346.0, 460.0, 40.0), (372.0, 456.0, 68.0),
  ] {
    paint_candle(pen, Point(x, y), height, seconds)
  }
}

fn paint_wall(pen: Pen) {
  patch(pen, "M0 0 H400 V440 H0 Z", "#1b1324")
  for row in 0..11 {
    for column in 0..6 {
      pen.fill_style = "hsl(272 26% {12 + row / 2 + (row * 7 + column * 5) % 3}%)"
      pen.fill_rect(column * 80 - row % 2 * 40 + 2, row * 40 + 2, 76, 36)
    }
  }
}

fn paint_candle(pen: Pen, foot: Point, height: F64, seconds: F64) {
  flicker = (seconds * 9.0 + foot.x).sin() * (seconds * 5.3 + height).sin()
  flame = foot.plus(Point(flicker, -height - 11.0))
  glow(pen, flame, 74.0 + flicker * 5.0, "255 170 70", 0.2)
  pen.fill_style = ivory
  pen.fill_rect(foot.x - 7.0, foot.y - height, 14, height)
  oval(pen, foot, 12, 4, ivory)
  oval(pen, flame, 5, 10.0 + flicker, "#ffb347")
  oval(pen, flame.plus(Point(0, 3)), 2.5, 5, "#fff6cf")
}

fn glow(pen: Pen, center: Point, radius: F64, rgb: Str, strength: F64) {
  light = pen.create_radial_gradient(center.x, center.y, 0, center.x, center.y, radius)
  light.add_color_stop(0, "rgb({rgb} / {strength})")
  light.add_color_stop(1, "rgb({rgb} / 0)")
  pen.fill_style = light
  pen.fill_rect(center.x - radius, center.y - radius, radius * 2.0, radius * 2.0)
}

// Until it's summoned, the candidate is only a pair of eyes in the doorway.
pub fn paint_waiting_eyes(pen: Pen, seconds: F64, watching: Point?) {
  for x in [176.0, 224.0] {
    center = Point(x, 290.0 + (seconds * 1.5).sin() * 4.0)
    gaze = if watching is some(point) {
      center.heading(on_floor(point))
    } else {
      pi / 2.0 - (seconds * 0.6).cos() * 1.4
    }

    glow(pen, center, 46, "255 220 120", 0.2)
    oval(pen, center, 14, if is_blinking(seconds) { 1.5 } else { 17.0 }, "#ffe9a0")
    if not is_blinking(seconds) { oval(pen, center.step(gaze, 5), 6, 9, ink) }
  }
}

fn on_floor(point: Point) -> Point {
  floor_center.plus(Point((point.x - 500.0) * 0.39, (point.y - 500.0) * 0.14))
}

// `power` goes from 0 for plain chalk to 1 for a circle that's alight.
pub fn paint_floor_circle(pen: Pen, strokes: [Stroke], power: F64, seconds: F64) {
  glow(pen, floor_center.plus(Point(0, -90)), 290, "200 90 255", power * 0.34)
  for stroke in strokes {
    path = path_of(stroke).map(on_floor)
    line(pen, path, "rgb(255 120 220 / {power * 0.35})", 9)
    line(pen, path, "rgb(255 240 250 / {0.55 + power * 0.45})", 2)
  }

  for spark in 0..22 {
    rise = (seconds * 0.16 + F64(spark) * 0.618).floor_mod(1.0)
    place = floor_center.plus(Point((F64(spark) * 5.1 + rise).sin() * 170.0, -rise * 460.0))
    disc(pen, place, 1.8, "rgb(255 205 150 / {(power * (1.0 - rise)).to_fixed(2)})")
  }
}

// Sets the pen to paint a demon that stands in the middle of the floor, and breathes. `growth` is 1
// for its full size.
pub fn stand_on_floor(pen: Pen, growth: F64, seconds: F64) {
  size = growth * demon_scale
  pen.translate(floor_center.x, floor_center.y)
  pen.scale(size, size * (1.0 + (seconds * 2.0).sin() * 0.012))
}

// The puff of smoke that a demon arrives in, as `progress` goes from 0 to 1.
pub fn paint_smoke(pen: Pen, progress: F64) {
  if not 0.0 < progress < 1.0 { return }
  thickness = (progress * pi).sin()
  for puff in 0..26 {
    spread = Point((F64(puff) * tau * 0.382).cos() * 140.0, F64(puff) * -13.0)
    color = "hsl(280 45% {52 + puff % 4 * 8}% / {(thickness * (1.0 - progress) * 1.5).to_fixed(2)})"
    disc(pen, floor_center.plus(spread.times(progress.sqrt())), 20.0 + thickness * 36.0, color)
  }
}
