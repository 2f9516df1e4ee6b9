// The front of the exam paper.
import ../exam

pub view Briefing() {
  <h2>"Paper {Int(exam.paper) + 1}: {exam.paper.title}"</h2>
  <p class="aside">
    "{exam.paper.shape_count} shapes, shown for {exam.paper.study_seconds} seconds"
  </p>
  <ol class="steps">
    <li>
      <strong>"Study"</strong>
      " the diagram. Notice what touches, what crosses, and what’s inside what."
    </li>
    <li><strong>"Redraw"</strong>" it from memory, with one stroke for each shape."</li>
    <li><strong>"Summon"</strong>" the candidate, who has to live with your mistakes."</li>
  </ol>
  <p class="aside">
    "Neatness, size, position and stroke order aren’t examined. Three quarters of the marks is a pass."
  </p>
}
