// The buttons under the slate.
import icons { Icon }
import ../chalking
import ../exam

pub view Controls() {
  <div class="controls" tabindex="-1">
    match exam.phase {
      :waiting => <button class="primary" on.click={exam.show_diagram()}>
        <Icon name={icons.eye}/>"Show the diagram"
      </button>
      :studying => <button class="primary" on.click={exam.hide_diagram()}>"I have it"</button>
      :drawing => <DrawingControls/>
      :summoned => <ResultControls/>
    }
  </div>
}

view DrawingControls() {
  <button disabled={not chalking.can_undo} on.click={chalking.undo_last()}>
    <Icon name={icons.undo_2}/>"Undo"
  </button>
  <button disabled={chalking.is_blank} on.click={chalking.wipe()}>
    <Icon name={icons.eraser}/>"Wipe"
  </button>
  <button class="primary" disabled={chalking.is_blank} on.click={exam.summon()}>
    <Icon name={icons.flame}/>"Summon"
  </button>
}

// These wait for the grade, since what comes next depends on it.
view ResultControls() {
  if not exam.is_all_told { return }
  <button aria-pressed={exam.shows_original} on.click={exam.toggle_original()}>
    <Icon name={icons.eye}/>"Original"
  </button>
  <button on.click={exam.try_again()}><Icon name={icons.rotate_ccw}/>"Try again"</button>
  <button class="primary" on.click={exam.call_next_candidate(exam.paper)}>"Next candidate"</button>
}
