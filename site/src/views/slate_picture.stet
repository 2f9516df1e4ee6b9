// What's chalked on the slate in each phase of the exam.
import browser
import ../chalking
import ../exam
import ../paint/chalk { chalk_drawing, chalk_labeled, faint_chalk }
import ../paint/labels { Clutter, labels_for }
import ../paint/lesson { paint_lesson }
import ../paint/markup { Correction, paint_approval, plan_corrections }
import ../paint/pen { Pen, isolated, write }
import ../rules/geometry { Point }
import ../rules/wording { name_of_partner }

live labels = labels_for(chalking.drawing)

live corrections = if exam.verdict is some(verdict) {
  plan_corrections(verdict, exam.original, chalking.drawing, @labels)
} else {
  List<Correction>()
}

pub fn paint_slate(pen: Pen) {
  match exam.phase {
    :waiting => paint_lesson(pen)
    :studying => chalk_drawing(pen, exam.original)
    :drawing => paint_attempt(pen)
    :summoned if exam.shows_original => paint_original(pen)
    :summoned => paint_corrected(pen)
  }
}

fn paint_attempt(pen: Pen) {
  chalk_labeled(
    pen,
    chalking.drawing,
    @labels,
    shape => chalking.redoing == chalking.drawing.sources[shape],
  )
  if chalking.is_blank {
    write(pen, "Now draw it here, from memory", Point(500, 80), 44, faint_chalk)
  }
}

fn paint_corrected(pen: Pen) {
  picked = exam.spotlit_mistake.map(mistake => mistake.drawn_shapes())
  chalk_labeled(
    pen,
    chalking.drawing,
    @labels,
    shape => picked is some(shapes) and not shapes.has(shape),
  )
  if exam.grade == :distinction { paint_approval(pen) }

  // The numbers go on last, so that nothing is chalked over them.
  paint_corrections(pen, correction => correction.paint_marks(pen))
  paint_corrections(pen, correction => correction.paint_number(pen))
}

fn paint_corrections(pen: Pen, paint: fn(Correction)) {
  for i, note in exam.notes {
    isolated(pen, () => {
      if exam.spotlight is some(number) and number != note.number { pen.global_alpha = 0.15 }
      paint(@corrections[i])
    })
  }
}

// Each of the original's shapes is labeled with the player's shape that was matched with it.
fn paint_original(pen: Pen) {
  partners = exam.verdict?.marking.matching.partners else return
  var clutter = Clutter(exam.original)
  names = clutter.label(exam.original, shape => name_of_partner(chalking.drawing, partners[shape]))
  picked = exam.spotlit_mistake.map(mistake => mistake.original_shapes())
  chalk_labeled(
    pen,
    exam.original,
    names,
    shape => picked is some(shapes) and not shapes.has(shape),
  )
}
