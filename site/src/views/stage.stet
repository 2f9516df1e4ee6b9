// The animated picture of the chamber, where the demon arrives.
import browser
import ../chalking
import ../exam
import ../paint/animation { on_each_frame, spring }
import ../paint/chamber {
  paint_chamber, paint_floor_circle, paint_smoke, paint_waiting_eyes, stand_on_floor,
}
import ../paint/creature { Creature }
import ../paint/deformity { tag_place, tag_radius }
import ../paint/markup { numeral }
import ../paint/pen { Pen, isolated }
import ../rules/geometry { Point }

live creature = Creature {
  candidate: exam.candidate,
  deformities: exam.notes.map(note => note.deformity),
  grade: exam.grade,
}

live description = if exam.phase != :summoned {
  "Two eyes wait in a dark doorway"
} else if exam.notes.is_empty() {
  "A demon with no deformities"
} else {
  "A demon with {@creature.deformities.map(grown => grown.feature.title.lower_ascii()).join(", ")}"
}

// How many seconds ago the demon was summoned, and each of its deformities began to sprout.
data Ages { demon: F64 = 0.0, deformities: List<F64> = [] }

fn Ages.advance(edit self, seconds: F64) {
  @demon += seconds
  @deformities.grow_to(exam.notes.size, 0.0)
  for edit age in @deformities { age += seconds }
}

fn animate(canvas: HTMLCanvasElement) {
  var ages = Ages {}
  await on_each_frame(canvas, (pen, elapsed, seconds) => {
    if exam.phase == :summoned { ages.advance(elapsed) } else { ages = Ages {} }
    paint(pen, ages, seconds)
  })
}

fn paint(pen: Pen, ages: Ages, seconds: F64) {
  var strokes = copy chalking.drawing.strokes
  if chalking.gesture is some(gesture) { strokes.push(gesture.stroke) }
  paint_chamber(pen, seconds)
  paint_floor_circle(pen, strokes, min(ages.demon * 3.0, 1.0), seconds)
  if exam.phase == :summoned {
    isolated(pen, () => paint_demon(pen, ages, seconds))
    paint_smoke(pen, ages.demon / exam.time_to_arrive.float_seconds())
  } else {
    paint_waiting_eyes(pen, seconds, chalk_tip())
  }
}

fn chalk_tip() -> Point? { Point.at(try (try chalking.gesture).stroke.last()) }

fn paint_demon(pen: Pen, ages: Ages, seconds: F64) {
  stand_on_floor(pen, spring(ages.demon - 0.45), seconds)
  @creature.paint(pen, seconds, i => spring(ages.deformities[i]) * emphasis(exam.notes[i].number))
  for note in exam.notes {
    numeral(pen, note.number, tag_place(note.deformity), tag_radius * emphasis(note.number))
  }
}

fn emphasis(number: Int) -> F64 {
  if exam.spotlight == number { 1.3 } else { 1.0 }
}

pub view Stage() {
  <canvas
    id="stage"
    width="400"
    height="600"
    role="img"
    aria-label={@description}
    on.mount={await animate(element)}
  ></canvas>
}
