// The slate, which shows the lesson, then the diagram, and then the player's drawing.
import browser
import ../exam
import ../paint/chalk { chalk_drawing }
import ../paint/lesson { paint_lesson }
import ../paint/pen { Pen, fresh_pen }
import ../rules/stroke { slate_size }

live description = match exam.phase {
  :waiting => "A lesson on rings, bars and hooks, which can touch, cross or be inside one another"
  :studying => "The diagram to remember"
  :drawing => "The slate to draw on"
}

fn paint(pen: Pen) {
  match exam.phase {
    :waiting => paint_lesson(pen)
    :studying => chalk_drawing(pen, exam.original)
    :drawing => {}
  }
}

pub view Slate() {
  task repaint {
    restart on exam.phase

    await next_draw()
    canvas = document.element("canvas#slate")
    if fresh_pen(canvas, F64(slate_size)) is some(pen) { paint(pen) }
  }

  <div class="slate">
    <canvas id="slate" width="1200" height="1200" role="img" aria-label={@description}></canvas>
    if exam.phase == :studying { <Fuse/> }
  </div>
}

view Fuse() {
  <div class="fuse" style.width="{exam.time_left.ms() * 100 / exam.study_time.ms()}%"></div>
  <div class="seconds" role="timer">{exam.time_left.ms().ceil_div(1000)}</div>
}
