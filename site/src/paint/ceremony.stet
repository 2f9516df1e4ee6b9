// What the chamber and the demon wear for a graduation.
import browser
import ../rules/geometry { Point }
import ./cartoon { curve, inked, limb, patch }
import ./chamber { chamber_height, chamber_width }
import ./pen { Pen, disc, isolated }

const gold = "#f5c451"
const party_colors: List<Text> = ["#f5c451", "#e5443a", "#45c7b0", "#f6ead0", "#b48be8"]

// The origin is between the demon's feet, and the cap sits between its horns.
pub fn paint_mortarboard(pen: Pen, seconds: F64) {
  inked(pen, "M-34 -272 H34 L37 -236 Q0 -222 -37 -236 Z", "#2c3a6b")
  inked(pen, "M-84 -278 L0 -302 L84 -278 L0 -254 Z", "#3f5296")
  swing = (seconds * 2.2).sin() * 4.0
  curve(pen, "M0 -278 L-68 -274 L{swing - 70.0} -246", color: gold)
  limb(pen, "M{swing - 70.0} -244 l{swing * 0.4} 14", gold, 7)
  disc(pen, Point(0, -278), 5, gold)
}

pub fn paint_bunting(pen: Pen, seconds: F64) {
  curve(pen, "M0 84 Q200 184 400 84", color: "#a37f43", width: 2.0)
  for flag in 0..9 {
    along = (F64(flag) + 0.5) / 9.0
    isolated(pen, () => {
      pen.translate(along * chamber_width, 84.0 + 200.0 * along * (1.0 - along))
      pen.rotate((0.5 - along) * 0.9 + (seconds * 1.5 + F64(flag)).sin() * 0.05)
      inked(pen, "M-17 0 H17 L0 38 Z", party_colors[flag % party_colors.size], width: 2.0)
    })
  }
}

pub fn paint_confetti(pen: Pen, pieces: Int, seconds: F64) {
  for piece in 0..pieces {
    seed = F64(piece)
    fall = (seconds * (0.09 + F64(piece % 4) * 0.02) + seed * 0.618).floor_mod(1.0)
    across = (seed * 0.755).floor_mod(1.0) * chamber_width + (seconds * 1.3 + seed).sin() * 12.0
    isolated(pen, () => {
      pen.translate(across, fall * (chamber_height + 20.0) - 10.0)
      pen.rotate(seconds * 2.0 + seed)
      patch(pen, "M-4 -2.5 H4 V2.5 H-4 Z", party_colors[piece % party_colors.size])
    })
  }
}
