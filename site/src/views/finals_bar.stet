// The strip above the desk, which offers the finals, or says how far they've got.
import icons { Icon }
import ../exam
import ../finals
import ../registry
import ../rules/paper { Paper }
import ../rules/transcript { outcomes_of, paper_count }

pub view FinalsBar() {
  <section class="finals" aria-label="Finals">
    match exam.room {
      :practice | :graduation(_) => <Invitation/>
      :finals => <Standing/>
      :review(_) => { <strong>"From the transcript"</strong> <Place/> }
    }
    if registry.open_sitting is not none {
      <button class="link abandon" on.click={finals.abandon()}>"Abandon the finals"</button>
    }
    if registry.cannot_save {
      <p role="alert">
        "This browser won’t save the finals, so they have to wait. It may be full."
      </p>
    }
  </section>
}

view Invitation() {
  if registry.open_sitting is none {
    <button class="sit" on.click={finals.sit()}>
      <Icon name={icons.graduation_cap}/>"Sit the finals"
    </button>
  } else {
    <button class="sit" on.click={finals.resume()}>
      <Icon name={icons.graduation_cap}/>"Resume the finals"
    </button>
  }
  if registry.best_degree is some(best) {
    <span class="best">"Best degree: {best.class.title}, {best.marks} of {best.out_of}"</span>
  }
  if registry.latest_transcript is not none and exam.room == :practice {
    <button class="link" on.click={finals.open_latest_transcript()}>"Latest transcript"</button>
  }
}

view Place() {
  <span class="place">"Paper {Int(exam.paper) + 1} of {paper_count}: {exam.paper.title}"</span>
}

view Standing() {
  live scripts = registry.sitting?.scripts else []
  live scores = outcomes_of(exam.candidate, @scripts).map(outcome => outcome.score)

  // A paper's marks aren't counted until the player has been told them.
  live told = @scores.first_items(Int(exam.paper) + Int(exam.is_all_told))

  <strong>
    if registry.sitting?.is_official == false { "Unofficial finals" } else { "Finals" }
  </strong>
  <Place/>
  <span class="pips" aria-hidden="true">
    for paper in Paper.all {
      <i class.present={paper == exam.paper} data-grade={@told.get(Int(paper))?.grade}></i>
    }
  </span>
  <span class="so-far">
    if @told.is_empty() {
      "No marks yet"
    } else {
      "{@told.sum(score => score.marks)} of {@told.sum(score => score.out_of)} marks so far"
    }
  </span>
}
