// The buttons under the slate.
import icons { Icon }
import ../chalking
import ../exam

pub view Controls() {
  <div class="controls">
    match exam.phase {
      :waiting => <button class="primary" on.click={exam.show_diagram()}>
        <Icon name={icons.eye}/>"Show the diagram"
      </button>
      :studying => <button class="primary" on.click={exam.hide_diagram()}>"I have it"</button>
      :drawing => {
        <button disabled={not chalking.can_undo} on.click={chalking.undo_last()}>
          <Icon name={icons.undo_2}/>"Undo"
        </button>
        <button disabled={chalking.is_blank} on.click={chalking.wipe()}>
          <Icon name={icons.eraser}/>"Wipe"
        </button>
      }
    }
  </div>
}
