// Draws a student demon. A proper one has two horns, two eyes, and one tail at the back.
import browser
import ../rules/demon { Deformity }
import ../rules/geometry { Point }
import ../rules/marking { Grade }
import ../rules/paper { Candidate }
import ./cartoon { Skin, curve, eyeball, ink, inked, ivory, limb, on_both_sides, skin_of }
import ./deformity { body_center, body_radii, paint_deformity, paint_tail }
import ./markup { red_chalk }
import ./pen { Pen, isolated, oval }

// It has no grade while it's still checking the drawing.
pub data Creature { candidate: Candidate, deformities: List<Deformity>, grade: Grade? }

// `growth` gives the size of each deformity, by its position in the list.
pub fn Creature.paint(self, pen: Pen, seconds: F64, growth: fn(Int) -> F64) {
  // Each of its deformities is painted once, and no others are.
  claim paint_deformity.calls.size == @deformities.size
  claim every listed in @deformities { paint_deformity(deformity: listed) called }

  skin = skin_of(@candidate)
  if not @deformities.any(deformity => deformity.feature == :tail) {
    paint_proper_tail(pen, skin, seconds)
  }

  for i, deformity in reverse @deformities {
    invariant paint_deformity.calls.size == @deformities[i..].count(it => it.feature.zone != :belly)
    invariant every done in @deformities[i..] {
      done.feature.zone == :belly or paint_deformity(deformity: done) called
    }

    if deformity.feature.zone != :belly {
      paint_deformity(pen, deformity, skin, growth(i), seconds)
    }
  }

  paint_body(pen, skin, @candidate)
  paint_face(pen, skin, @grade, seconds)
  if @candidate % 3 == 1 { paint_spectacles(pen) }
  paint_uniform(pen, @candidate)
  paint_arms(pen, skin, @grade)
  for i, deformity in @deformities {
    invariant paint_deformity.calls.size
      == i + @deformities[i..].count(it => it.feature.zone != :belly)

    if deformity.feature.zone == :belly {
      paint_deformity(pen, deformity, skin, growth(i), seconds)
    }
  }
}

fn paint_proper_tail(pen: Pen, skin: Skin, seconds: F64) {
  isolated(pen, () => {
    pen.translate(56, -50)
    pen.rotate(1.7 + (seconds * 2.5).sin() * 0.12)
    pen.scale(-1, 1)
    paint_tail(pen, skin)
  })
}

fn paint_body(pen: Pen, skin: Skin, candidate: Candidate) {
  horn = if candidate % 5 < 2 {
    "M28 -236 Q44 -250 66 -274 Q68 -240 54 -218 Z"
  } else {
    "M28 -236 Q50 -250 44 -280 Q76 -252 54 -218 Z"
  }

  on_both_sides(pen, () => {
    inked(pen, horn, ivory)
    limb(pen, "M28 -40 L31 -12", skin.shade, 18)
    inked(pen, "M19 -12 H43 L47 2 H34 L32 -4 L30 2 H17 Z", "#4b3550")
  })

  oval(pen, body_center, body_radii.x + 3.0, body_radii.y + 3.0, ink)
  oval(pen, body_center, body_radii.x, body_radii.y, skin.shade)
  oval(pen, body_center.plus(Point(-4, -6)), body_radii.x - 6.0, body_radii.y - 8.0, skin.base)
  oval(pen, Point(0, -72), 50, 42, skin.pale)
}

fn paint_face(pen: Pen, skin: Skin, grade: Grade?, seconds: F64) {
  for x in [-29.0, 29.0] { eyeball(pen, Point(x, -178), 17, skin, seconds) }
  on_both_sides(pen, () => {
    oval(pen, Point(54, -153), 11, 6, "#ff8f9c66")
    curve(
      pen,
      if grade == :resit { "M15 -212 Q28 -204 44 -203" } else { "M18 -207 Q30 -214 42 -206" },
    )
  })

  match grade {
    some(:distinction) => {
      inked(pen, "M-24 -149 H24 C20 -120 -20 -120 -24 -149 Z", ink)
      oval(pen, Point(0, -132), 10, 4, "#f0788a")
    }
    some(:pass) => curve(pen, "M-24 -151 Q0 -138 24 -151")
    some(:resit) => {
      curve(pen, "M-24 -142 Q-14 -150 0 -147 Q14 -150 24 -142")
      inked(pen, "M64 -196 Q78 -172 64 -170 Q52 -172 64 -196 Z", "#bfe6ff")
    }
    none => curve(pen, "M-20 -147 H20")
  }

  on_both_sides(pen, () => inked(pen, "M6 -146 L13 -134 L18 -147 Z", "white", width: 2.0))
}

fn paint_spectacles(pen: Pen) {
  on_both_sides(
    pen,
    () => curve(pen, "M0 -182 L6 -180 a23 23 0 1 0 0 -1 M52 -180 L76 -186", color: "#f7d27c"),
  )
}

fn paint_uniform(pen: Pen, candidate: Candidate) {
  if candidate % 7 < 3 {
    on_both_sides(pen, () => inked(pen, "M0 -108 L24 -120 Q29 -108 24 -96 Z", "#b72f48"))
  } else {
    on_both_sides(pen, () => inked(pen, "M0 -114 L36 -121 L22 -98 Z", "white"))
    inked(pen, "M-4 -106 H4 L11 -72 L0 -60 L-11 -72 Z", "#8c2438")
    curve(pen, "M-5 -88 L4 -93 M-7 -75 L6 -82", color: "#f5c451")
  }

  inked(pen, "M-6 -114 H6 L4 -102 H-4 Z", "#8c2438")
}

// One hand has the red chalk, and the other a diploma if it has earned one.
fn paint_arms(pen: Pen, skin: Skin, grade: Grade?) {
  limb(pen, "M44 -82 L54 -112", red_chalk, 6)
  if grade is some(:pass | :distinction) {
    inked(pen, "M-72 -122 L-57 -128 L-33 -74 L-48 -68 Z", ivory)
    curve(pen, "M-65 -109 L-52 -114", color: "#c9372c", width: 5.0)
  }

  on_both_sides(pen, () => limb(pen, "M78 -106 Q74 -80 48 -88", skin.base, 14))
}
