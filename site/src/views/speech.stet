// What the candidate is saying.
import ../exam
import ../rules/manners { farewell, finals_greeting, finals_regret, greeting, name_of }

live words: Text = match exam.phase {
  :waiting if exam.room == :practice => greeting(exam.candidate)
  :waiting => finals_greeting(exam.paper)
  :studying => "Do look closely. I’ll keep very quiet."
  :drawing =>
    "Take all the time you need. It doesn’t have to be neat, so long as the right things meet."
  :summoned if exam.grade == :resit and exam.room != :practice => finals_regret(exam.paper)
  :summoned => if exam.grade is some(grade) {
    farewell(exam.candidate, grade)
  } else {
    "Ah, here I am. One moment, while I count everything…"
  }
}

pub view Speech() { <Bubble words={@words}/> }

pub view Bubble(words: Str) {
  <div class="speech" aria-live="polite">
    <strong>{name_of(exam.candidate)}</strong>
    <q>{words}</q>
  </div>
}
