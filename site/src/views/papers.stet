// The row of papers to choose from, each with the best grade that it has had.
import widgets/dialog
import ../exam
import ../rules/paper { Paper }

action choose(paper: Paper) {
  skip if running

  if exam.has_work_to_lose {
    if not await dialog.confirm(
      "Abandon this drawing?",
      accept: "Abandon it",
      decline: "Keep drawing",
    ) {
      return
    }
  }

  exam.call_next_candidate(paper)
}

pub view Papers() {
  <div class="papers" role="group" aria-label="Papers">
    for paper in Paper.all {
      <button class="ghost" aria-pressed={paper == exam.paper} on.click={choose(paper)}>
        {paper.title}
        match exam.yearbook.best_grade(paper) {
          :distinction => <span role="img" aria-label="with distinction">"★"</span>
          :pass => <span role="img" aria-label="passed">"✓"</span>
          :resit => {}
        }
      </button>
    }
  </div>
}
