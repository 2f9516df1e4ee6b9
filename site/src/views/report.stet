// The marked paper: the grade, and a polite note about each mistake.
import ../chalking
import ../exam
import ../rules/verdict { Note, Verdict }
import ../rules/wording { remark_on }

pub view Report(verdict: Verdict) {
  live marking = verdict.marking

  <div class="result" role="status">
    if exam.is_all_told {
      <h2 class="stamp" data-grade={@marking.grade().name}>{@marking.grade().title}</h2>
      <p class="marks">"{@marking.marks()} of {@marking.out_of} marks"</p>
      <p class="aside">"{@marking.pass_mark()} needed to pass"</p>
    } else {
      <p class="aside">"The candidate is checking your work…"</p>
    }
  </div>
  <ol class="entries">
    for note in exam.notes { <Entry note={note}/> }
  </ol>
  if exam.is_all_told and verdict.notes.is_empty() {
    <p class="praise">
      "Two horns, two eyes and one tail, each where it belongs. There’s nothing to correct."
    </p>
  }
}

// Pointing at a note picks out its shapes on the slate, and its deformity on the demon.
view Entry(note: Note) {
  <li
    class="note"
    tabindex="0"
    class.picked={exam.spotlight == note.number}
    on.pointerenter={exam.shine_on(note.number)}
    on.pointerleave={exam.shine_on(none)}
    on.focus={exam.shine_on(note.number)}
    on.blur={exam.shine_on(none)}
  >
    <span class="numeral">{note.number}</span>
    <strong>{note.deformity.feature.title}</strong>
    <span class="cost red-ink">"−{note.cost}"</span>
    <p>{remark_on(note, exam.original, chalking.drawing)}</p>
  </li>
}
