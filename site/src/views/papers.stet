// The row of papers to choose from, each with the best grade that it has had.
import ../exam
import ../rules/paper { Paper }

action choose(paper: Paper) {
  skip if running

  if await exam.agrees_to_leave() { exam.call_next_candidate(paper) }
}

pub view Papers() {
  <div class="papers" role="group" aria-label="Papers">
    for paper in Paper.all {
      <button
        class="ghost"
        aria-pressed={exam.room == :practice and paper == exam.paper}
        on.click={choose(paper)}
      >
        {paper.title}
        match exam.yearbook.best_grade(paper) {
          :distinction => <span role="img" aria-label="with distinction">"★"</span>
          :pass => <span role="img" aria-label="passed">"✓"</span>
          :resit => {}
        }
      </button>
    }
  </div>
}
