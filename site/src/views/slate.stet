// The slate, which shows the lesson, then the diagram, and then the player's drawing.
import browser
import ../chalking
import ../exam
import ../paint/chalk { chalk_line, white_chalk }
import ../paint/pen { fresh_pen }
import ../rules/geometry { Point, path_of, spot_at_pixel }
import ../rules/stroke { Spot, slate_size }
import ./slate_picture { paint_slate }

live description = match exam.phase {
  :waiting => "A lesson on rings, bars and hooks, which can touch, cross or be inside one another"
  :studying => "The diagram to remember"
  :drawing => "The slate to draw on"
  :summoned if exam.shows_original => "The original diagram"
  :summoned => "Your drawing, as the candidate has marked it"
}

fn spot_under(event: PointerEvent) -> Spot { spot_at_pixel(Point(event.x, event.y), event.width) }

pub view Slate() {
  task repaint {
    restart on exam.phase,
      exam.original.strokes,
      chalking.drawing.strokes,
      chalking.redoing,
      exam.notes.size,
      exam.spotlight,
      exam.shows_original,
      exam.grade

    await next_draw()
    canvas = document.element("canvas#slate")
    if fresh_pen(canvas, F64(slate_size)) is some(pen) { paint_slate(pen) }
  }

  <div class="slate">
    <canvas
      id="slate"
      width="1200"
      height="1200"
      role="img"
      aria-label={@description}
      class.drawable={exam.phase == :drawing}
      on.pointerdown={
        if exam.phase == :drawing and event.button == 0 {
          chalking.press(event.id, spot_under(event), event.touch)
        }
      }
      on.pointermove={chalking.drag(event.id, spot_under(event))}
      on.pointerup={chalking.lift(event.id)}
      on.pointercancel={chalking.drop_gesture(event.id)}
    ></canvas>
    <StrokeInHand/>
    if exam.phase == :studying { <Fuse/> }
  </div>
}

// The stroke that's being drawn has its own layer, so that the rest isn't repainted at every move.
view StrokeInHand() {
  task repaint {
    restart on chalking.gesture

    await next_draw()
    pen = fresh_pen(document.element("canvas#in-hand"), F64(slate_size)) else return
    if chalking.gesture is some(gesture) { chalk_line(pen, path_of(gesture.stroke), white_chalk) }
  }

  <canvas id="in-hand" width="1200" height="1200" aria-hidden="true"></canvas>
}

view Fuse() {
  <div class="fuse" style.width="{exam.time_left.ms() * 100 / exam.study_time.ms()}%"></div>
  <div class="seconds" role="timer">{exam.time_left.ms().ceil_div(1000)}</div>
}
