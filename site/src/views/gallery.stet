// Portraits of the demons that have been summoned, just as they arrived.
import browser
import ../exam
import ../paint/creature { Creature }
import ../paint/pen { fresh_pen }
import ../rules/demon { arrange }
import ../rules/manners { name_of }
import ../rules/yearbook { Portrait }

pub view Gallery() {
  if exam.yearbook.portraits.is_empty() { return }
  <section class="yearbook">
    <h2>"The yearbook"</h2>
    <ul>
      for i, portrait in exam.yearbook.portraits key (i, portrait) {
        <li>
          <Likeness portrait={portrait}/>
          <strong>{name_of(portrait.candidate)}</strong>
          <small>"{portrait.paper.title} · {portrait.grade.title}"</small>
        </li>
      }
    </ul>
  </section>
}

// It's painted once, so it needs a new key for a new portrait.
pub view Likeness(portrait: Portrait, pixels: Int = 400) {
  <canvas
    width={pixels}
    height={pixels}
    role="img"
    aria-label="A demon with {portrait.features.size.with_noun("deformity", "deformities")}"
    on.mount={paint(element, portrait)}
  ></canvas>
}

fn paint(canvas: HTMLCanvasElement, portrait: Portrait) {
  pen = fresh_pen(canvas, 400) else return
  pen.translate(200, 372)
  creature = Creature {
    candidate: portrait.candidate,
    deformities: arrange(portrait.features),
    grade: portrait.grade,
  }

  creature.paint(pen, 0, _ => 1.0)
}
