// The animated picture of the chamber, where the demon arrives.
import browser
import ../chalking
import ../exam
import ../paint/chamber {
  chamber_height, chamber_width, floor_center, paint_chamber, paint_floor_circle, paint_smoke,
  paint_waiting_eyes,
}
import ../paint/creature { Creature }
import ../paint/deformity { tag_place, tag_radius }
import ../paint/markup { numeral }
import ../paint/pen { Pen, fresh_pen, isolated }
import ../rules/geometry { Point }

live creature = Creature {
  candidate: exam.candidate,
  deformities: exam.notes.map(note => note.deformity),
  grade: exam.grade,
}

live description = if exam.phase != :summoned {
  "Two eyes wait in a dark doorway"
} else if exam.notes.is_empty() {
  "A demon with no deformities"
} else {
  "A demon with {@creature.deformities.map(grown => grown.feature.title.lower_ascii()).join(", ")}"
}

// How many seconds ago the demon was summoned, and each of its deformities began to sprout.
data Ages { demon: F64 = 0.0, deformities: List<F64> = [] }

fn Ages.advance(edit self, seconds: F64) {
  @demon += seconds
  @deformities.grow_to(exam.notes.size, 0.0)
  for edit age in @deformities { age += seconds }
}

fn animate(canvas: HTMLCanvasElement) {
  var ages = Ages {}
  await on_each_frame(canvas, (pen, elapsed, seconds) => {
    if exam.phase == :summoned { ages.advance(elapsed) } else { ages = Ages {} }
    paint(pen, ages, seconds)
  })
}

// `paint_frame` is given the seconds since the last frame, and the time to sway by.
pub fn on_each_frame(canvas: HTMLCanvasElement, paint_frame: fn(Pen, F64, F64)) {
  var last_frame = await Window.next_frame()
  loop {
    now = await Window.next_frame()

    // For someone who wants less motion, nothing sways, and everything has finished growing.
    is_still = Window.matches_media("(prefers-reduced-motion: reduce)")
    elapsed = if is_still { 60.0 } else { (now - last_frame) / 1000.0 }
    last_frame = now
    if sharp_pen(canvas) is some(pen) {
      paint_frame(pen, elapsed, if is_still { 0.0 } else { now / 1000.0 })
    }
  }
}

// Gives the canvas one pixel for each of the screen's. There's no pen while it's hidden.
fn sharp_pen(canvas: HTMLCanvasElement) -> Pen? {
  width = (F64(canvas.client_width) * window.device_pixel_ratio).to_int_clamped(0, 1200)
  if width == 0 { return none }
  if canvas.width != width {
    canvas.width = width
    canvas.height = (F64(width) * chamber_height / chamber_width).to_int_clamped()
  }

  fresh_pen(canvas, chamber_width)
}

fn paint(pen: Pen, ages: Ages, seconds: F64) {
  var strokes = copy chalking.drawing.strokes
  if chalking.gesture is some(gesture) { strokes.push(gesture.stroke) }
  paint_chamber(pen, seconds)
  paint_floor_circle(pen, strokes, min(ages.demon * 3.0, 1.0), seconds)
  if exam.phase == :summoned {
    isolated(pen, () => paint_demon(pen, ages, seconds))
    paint_smoke(pen, ages.demon / 1.4)
  } else {
    paint_waiting_eyes(pen, seconds, chalk_tip())
  }
}

fn chalk_tip() -> Point? { Point.at(try (try chalking.gesture).stroke.last()) }

fn paint_demon(pen: Pen, ages: Ages, seconds: F64) {
  size = spring(ages.demon - 0.45) * 1.08
  pen.translate(floor_center.x, floor_center.y)
  pen.scale(size, size * (1.0 + (seconds * 2.0).sin() * 0.012))
  @creature.paint(pen, seconds, i => spring(ages.deformities[i]) * emphasis(exam.notes[i].number))
  for note in exam.notes {
    numeral(pen, note.number, tag_place(note.deformity), tag_radius * emphasis(note.number))
  }
}

fn emphasis(number: Int) -> F64 {
  if exam.spotlight == number { 1.3 } else { 1.0 }
}

// Rises from 0, overshoots, and settles at 1 within a second.
pub fn spring(seconds: F64) -> F64 {
  if seconds <= 0.0 { 0.0 } else { 1.0 - (-7.0 * seconds).exp() * (13.0 * seconds).cos() }
}

pub view Stage() {
  <canvas
    id="stage"
    width="400"
    height="600"
    role="img"
    aria-label={@description}
    on.mount={await animate(element)}
  ></canvas>
}
