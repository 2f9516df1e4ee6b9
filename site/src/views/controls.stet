// The buttons under the slate.
import icons { Icon }
import ../exam

pub view Controls() {
  <div class="controls">
    match exam.phase {
      :waiting => <button class="primary" on.click={exam.show_diagram()}>
        <Icon name={icons.eye}/>"Show the diagram"
      </button>
      :studying => <button class="primary" on.click={exam.hide_diagram()}>"I have it"</button>
      :drawing => {}
    }
  </div>
}
