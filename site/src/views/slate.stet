// The slate, which shows the lesson, then the diagram, and then the player's drawing.
import browser
import ../chalking
import ../exam
import ../paint/chalk { chalk_drawing, chalk_labeled, chalk_line, faint_chalk, white_chalk }
import ../paint/labels { labels_for }
import ../paint/lesson { paint_lesson }
import ../paint/pen { Pen, fresh_pen, write }
import ../rules/geometry { Point, path_of }
import ../rules/stroke { Spot, slate_size }

live labels = labels_for(chalking.drawing)

live description = match exam.phase {
  :waiting => "A lesson on rings, bars and hooks, which can touch, cross or be inside one another"
  :studying => "The diagram to remember"
  :drawing => "The slate to draw on"
  :summoned => "Your drawing, as the candidate has marked it"
}

fn paint(pen: Pen) {
  match exam.phase {
    :waiting => paint_lesson(pen)
    :studying => chalk_drawing(pen, exam.original)
    :drawing | :summoned => paint_attempt(pen)
  }
}

fn paint_attempt(pen: Pen) {
  chalk_labeled(
    pen,
    chalking.drawing,
    @labels,
    shape => chalking.redoing == chalking.drawing.sources[shape],
  )
  if chalking.gesture is some(gesture) {
    chalk_line(pen, path_of(gesture.stroke), white_chalk)
  } else if chalking.is_blank {
    write(pen, "Now draw it here, from memory", Point(500, 80), 44, faint_chalk)
  }
}

fn spot_under(event: PointerEvent) -> Spot {
  Point(event.x, event.y).times(F64(slate_size) / event.width).nearest_spot()
}

pub view Slate() {
  task repaint {
    restart on exam.phase, chalking.drawing.strokes, chalking.gesture, chalking.redoing

    await next_draw()
    canvas = document.element("canvas#slate")
    if fresh_pen(canvas, F64(slate_size)) is some(pen) { paint(pen) }
  }

  <div class="slate">
    <canvas
      id="slate"
      width="1200"
      height="1200"
      role="img"
      aria-label={@description}
      class.drawable={exam.phase == :drawing}
      on.pointerdown={
        if exam.phase == :drawing and event.button == 0 {
          chalking.press(event.id, spot_under(event))
        }
      }
      on.pointermove={chalking.drag(event.id, spot_under(event))}
      on.pointerup={chalking.lift(event.id)}
      on.pointercancel={chalking.drop_gesture(event.id)}
    ></canvas>
    if exam.phase == :studying { <Fuse/> }
  </div>
}

view Fuse() {
  <div class="fuse" style.width="{exam.time_left.ms() * 100 / exam.study_time.ms()}%"></div>
  <div class="seconds" role="timer">{exam.time_left.ms().ceil_div(1000)}</div>
}
