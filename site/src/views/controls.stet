// The buttons under the slate.
import icons { Icon }
import ../chalking
import ../exam
import ../finals
import ../invigilator
import ../links

pub view Controls() {
  <div class="controls" tabindex="-1">
    match exam.phase {
      :waiting => <button class="primary" on.click={invigilator.show_diagram()}>
        <Icon name={icons.eye}/>"Show the diagram"
      </button>
      :studying => <button class="primary" on.click={exam.hide_diagram()}>"I have it"</button>
      :drawing => <DrawingControls/>
      :summoned => <ResultControls/>
    }
  </div>
}

view DrawingControls() {
  <button disabled={not chalking.can_undo} on.click={chalking.undo_last()}>
    <Icon name={icons.undo_2}/>"Undo"
  </button>
  <button disabled={chalking.is_blank} on.click={chalking.wipe()}>
    <Icon name={icons.eraser}/>"Wipe"
  </button>
  <button class="primary" disabled={chalking.is_blank} on.click={invigilator.hand_in()}>
    <Icon name={icons.flame}/>"Summon"
  </button>
}

// These wait for the grade, since what comes next depends on it.
view ResultControls() {
  if not exam.is_all_told { return }
  <button aria-pressed={exam.shows_original} on.click={invigilator.toggle_original()}>
    <Icon name={icons.eye}/>"Original"
  </button>
  if exam.can_amend {
    <button on.click={invigilator.amend()}><Icon name={icons.pencil}/>"Amend"</button>
  }
  match exam.room {
    :practice => <PracticeControls/>
    :finals => if exam.paper.next() is some(paper) {
      <button class="primary" on.click={finals.go_on()}>"On to {paper.title}"</button>
    } else {
      <button class="primary" on.click={finals.graduate()}>"On to graduation"</button>
    }
    :review(transcript) | :graduation(transcript) => <button
      class="primary"
      on.click={finals.show_transcript(transcript)}
    >
      "Back to the transcript"
    </button>
  }
}

view PracticeControls() {
  <button on.click={invigilator.try_again()}><Icon name={icons.rotate_ccw}/>"Try again"</button>
  <button class="primary" on.click={exam.call_next_candidate(exam.next_paper else exam.paper)}>
    if exam.next_paper is some(paper) { "On to {paper.title}" } else { "Next candidate" }
  </button>
  <button class="link" on.click={await links.share(:practice(exam.paper, exam.candidate))}>
    "Challenge a friend to this diagram"
  </button>
}
