// The slate, which shows the lesson, then the diagram, and then the player's drawing.
import browser
import ../chalking
import ../exam
import ../paint/pen { fresh_pen }
import ../rules/geometry { Point }
import ../rules/stroke { Spot, slate_size }
import ./slate_picture { paint_slate }

live description = match exam.phase {
  :waiting => "A lesson on rings, bars and hooks, which can touch, cross or be inside one another"
  :studying => "The diagram to remember"
  :drawing => "The slate to draw on"
  :summoned if exam.shows_original => "The original diagram"
  :summoned => "Your drawing, as the candidate has marked it"
}

fn spot_under(event: PointerEvent) -> Spot {
  Point(event.x, event.y).times(F64(slate_size) / event.width).nearest_spot()
}

pub view Slate() {
  task repaint {
    restart on exam.phase,
      chalking.drawing.strokes,
      chalking.gesture,
      chalking.redoing,
      exam.notes.size,
      exam.spotlight,
      exam.shows_original

    await next_draw()
    canvas = document.element("canvas#slate")
    if fresh_pen(canvas, F64(slate_size)) is some(pen) { paint_slate(pen) }
  }

  <div class="slate">
    <canvas
      id="slate"
      width="1200"
      height="1200"
      role="img"
      aria-label={@description}
      class.drawable={exam.phase == :drawing}
      on.pointerdown={
        if exam.phase == :drawing and event.button == 0 {
          chalking.press(event.id, spot_under(event))
        }
      }
      on.pointermove={chalking.drag(event.id, spot_under(event))}
      on.pointerup={chalking.lift(event.id)}
      on.pointercancel={chalking.drop_gesture(event.id)}
    ></canvas>
    if exam.phase == :studying { <Fuse/> }
  </div>
}

view Fuse() {
  <div class="fuse" style.width="{exam.time_left.ms() * 100 / exam.study_time.ms()}%"></div>
  <div class="seconds" role="timer">{exam.time_left.ms().ceil_div(1000)}</div>
}
