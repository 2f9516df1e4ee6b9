// The flat colors and dark outlines that demons are drawn with. Outlines are SVG path data.
import browser
import ../rules/geometry { Point }
import ../rules/paper { Candidate }
import ./pen { Pen, disc, isolated, oval }

pub const ink = "#24142b"
pub const ivory = "#f6ead0"

pub data Skin { base: Text, shade: Text, pale: Text }

pub fn skin_of(candidate: Candidate) -> Skin {
  hues = [4, 18, 95, 165, 200, 262, 300, 340]
  hue = hues[candidate % hues.size]
  Skin { base: "hsl({hue} 56% 58%)", shade: "hsl({hue} 48% 44%)", pale: "hsl({hue} 66% 76%)" }
}

pub fn patch(pen: Pen, outline: Str, color: Str) {
  pen.fill_style = color
  pen.fill(Path2D(outline))
}

pub fn curve(pen: Pen, path: Str, color: Str = ink, width: F64 = 3.0) {
  pen.stroke_style = color
  pen.line_width = width
  pen.stroke(Path2D(path))
}

pub fn inked(pen: Pen, outline: Str, color: Str, width: F64 = 3.0) {
  patch(pen, outline, color)
  curve(pen, outline, width: width)
}

pub fn limb(pen: Pen, path: Str, color: Str, width: F64) {
  curve(pen, path, width: width + 6.0)
  curve(pen, path, color: color, width: width)
}

// Paints the right-hand side, and then its mirror image.
pub fn on_both_sides(pen: Pen, paint: fn()) {
  for side in [1.0, -1.0] {
    isolated(pen, () => {
      pen.scale(side, 1)
      paint()
    })
  }
}

pub fn is_blinking(seconds: F64) -> Bool { seconds.floor_mod(4.3) > 4.15 }

pub fn eyeball(pen: Pen, center: Point, radius: F64, skin: Skin, seconds: F64) {
  disc(pen, center, radius + 3.0, ink)
  if is_blinking(seconds) {
    disc(pen, center, radius, skin.shade)
    oval(pen, center, radius, 1.5, ink)
    return
  }

  pupil = center.plus(Point((seconds * 0.7).sin() * 0.18 + 0.1, 0.08).times(radius))
  disc(pen, center, radius, "#fff6cf")
  oval(pen, pupil, radius * 0.48, radius * 0.62, ink)
  disc(pen, pupil.step(-1.0, radius * 0.3), radius * 0.17, "white")
}
