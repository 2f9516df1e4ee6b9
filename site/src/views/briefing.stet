// The front of the exam paper.
import ../exam
import ../rules/demon { Feature }

pub view Briefing() {
  <h2>"Paper {Int(exam.paper) + 1}: {exam.paper.title}"</h2>
  <p class="aside">
    "{exam.paper.shape_count} shapes, shown for {exam.paper.study_seconds} seconds"
  </p>
  if exam.room == :finals { <p class="red-ink">"You get one look, and one hand-in."</p> }
  <ol class="steps">
    <li>
      <strong>"Study"</strong>
      " the diagram. Notice what touches, what crosses, and what’s inside what."
    </li>
    <li><strong>"Redraw"</strong>" it from memory, with one stroke for each shape."</li>
    <li><strong>"Summon"</strong>" the candidate, who has to live with your mistakes."</li>
  </ol>
  <p class="aside">
    "Neatness, size, position and stroke order aren’t examined. Three quarters of the marks is a pass."
  </p>
  <div class="side-effects">
    <h3>"Known side effects"</h3>
    <dl>
      for feature in Feature.all {
        <div><dt>{feature.cause}</dt><dd>{feature.name}</dd></div>
      }
    </dl>
  </div>
}
