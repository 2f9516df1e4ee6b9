// Where each deformity grows on a demon, and what it looks like.
import browser
import math { pi }
import ../rules/demon { Deformity, Feature }
import ../rules/geometry { Point }
import ./cartoon { Skin, curve, eyeball, ink, inked, ivory, limb }
import ./pen { Pen, disc, isolated, oval }

// A demon's body is an oval, and the origin is on the floor between its feet.
pub const body_center = Point(0.0, -136.0)
pub const body_radii = Point(86.0, 114.0)

pub const tag_radius = 9.5

// These are degrees clockwise from the top of the head. The proper horns are at 30 on each side.
const head_sites = [0.0, -52.0, 52.0, -16.0, 16.0, -40.0, 40.0, -64.0, 64.0]
const flank_sites = [-76.0, 78.0, -104.0, 106.0, -128.0, 128.0, -90.0, 92.0]

// Once a zone is full, each further row squeezes in this many degrees from the first.
const row_shifts = [0.0, 6.0, 3.0, -3.0]

const belly_sites = [
  Point(-34.0, -58.0), Point(35.0, -56.0), Point(-62.0, -136.0), Point(63.0, -134.0),
  Point(0.0, -224.0), Point(0.0, -39.0), Point(-34.0, -213.0), Point(34.0, -213.0),
]

// Where a deformity is rooted, and how far it leans clockwise from upright.
data Site { root: Point, lean: F64, row: Int = 0 }

// What grows there stands a little more upright.
fn Site.tilt(self) -> F64 { @lean * 0.85 }

fn site_of(deformity: Deformity) -> Site {
  if deformity.feature.zone == :belly {
    return Site { root: belly_sites[deformity.site % belly_sites.size], lean: 0 }
  }

  sites = if deformity.feature.zone == :head { head_sites[..] } else { flank_sites[..] }
  row = deformity.site / sites.size % row_shifts.size
  lean = (sites[deformity.site % sites.size] + row_shifts[row]).to_radians()
  Site {
    root: body_center.plus(Point(lean.sin() * body_radii.x, -lean.cos() * body_radii.y)),
    lean,
    row,
  }
}

// Where to pin the number of the deformity's note. Each row's numbers are farther out than the
// last.
pub fn tag_place(deformity: Deformity) -> Point {
  site = site_of(deformity)
  if deformity.feature.zone == :belly {
    site.root.plus(Point(if site.root.x > 50.0 { -15.0 } else { 15.0 }, 13))
  } else {
    site.root.step(site.lean - pi / 2.0, 4).step(site.tilt() - pi / 2.0, F64(site.row) * 24.0)
  }
}

// `growth` goes from 0 to 1 as it sprouts.
pub fn paint_deformity(pen: Pen, deformity: Deformity, skin: Skin, growth: F64, seconds: F64) {
  site = site_of(deformity)
  own_time = seconds + F64(deformity.site) * 1.3
  sway = if deformity.feature is :horn | :hole { 0.0 } else { (own_time * 2.2).sin() * 0.09 }
  isolated(pen, () => {
    pen.translate(site.root.x, site.root.y)
    pen.rotate(site.tilt() + sway)
    pen.scale(if site.lean > 0.0 { -growth } else { growth }, growth)
    paint_feature(pen, deformity.feature, skin, own_time)
  })
}

// Each feature is drawn upright, with its root at the origin.
fn paint_feature(pen: Pen, feature: Feature, skin: Skin, seconds: F64) {
  match feature {
    :horn => {
      inked(pen, "M-15 10 Q-16 -40 8 -86 Q6 -40 15 10 Z", "#f5c451")
      curve(pen, "M-13 -16 L11 -22 M-9 -38 L8 -43 M-3 -58 L7 -62", width: 2.0)
    }
    :eye => {
      limb(pen, "M0 10 C-12 -20 12 -34 2 -60", skin.base, 8)
      eyeball(pen, Point(2, -68), 16, skin, seconds + 2.0)
    }
    :toadstool => {
      inked(pen, "M-9 10 Q-4 -16 -7 -42 H7 Q6 -16 10 10 Z", ivory)
      inked(pen, "M-29 -40 C-28 -80 28 -80 29 -40 Q0 -32 -29 -40 Z", "#e5443a")
      for spot in [Point(-14, -49), Point(1, -60), Point(15, -48)] { disc(pen, spot, 4.5, ivory) }
    }
    :tail => paint_tail(pen, skin)
    :tentacle => {
      inked(
        pen,
        "M-14 12 C-24 -30 -8 -40 -14 -60 C-18 -88 24 -92 24 -68 C24 -58 10 -56 11 -66 C10 -74 -2 -72 2 -58 C10 -36 6 -24 14 12 Z",
        "#45c7b0",
      )
      for sucker in [
        Point(-6, -18), Point(-4, -32), Point(-3, -46), Point(-6, -60), Point(-3, -73),
      ] {
        disc(pen, sucker, 3.2, "#e2fff4")
      }
    }
    :wing => {
      inked(
        pen,
        "M6 10 L36 -44 L14 -88 Q6 -62 -16 -66 Q-10 -44 -30 -36 Q-10 -22 -10 10 Z",
        "#7b5ba6",
      )
      curve(pen, "M36 -44 L-16 -66 M36 -44 L-30 -36", width: 2.0)
    }
    :hole => {
      disc(pen, Point(0, 0), 17, ink)
      disc(pen, Point(0, 0), 14.5, skin.shade)
      oval(pen, Point(-2, -2.5), 12.5, 12, "#0e0914")
    }
  }
}

pub fn paint_tail(pen: Pen, skin: Skin) {
  limb(pen, "M0 10 C-22 -24 -8 -48 16 -58", skin.base, 7)
  inked(pen, "M10 -56 Q-2 -70 12 -76 Q26 -78 42 -72 Q36 -54 26 -44 Q12 -38 10 -56 Z", skin.shade)
}
