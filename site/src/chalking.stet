// The player's drawing, and the stroke that they're in the middle of.
import extra/undo
import ./rules/drawing { Drawing }
import ./rules/stroke { Frame, Spot, Stroke }
import ./sound

pub const max_strokes = 12

// A stroke smaller than this, in slate units, is a slip of the chalk and is ignored.
const smallest_stroke = 12

pub data Gesture { pointer: Int, stroke: Stroke }

var strokes: List<Stroke> = []
var history = undo.History<List<Stroke>>.new()

pub var gesture: Gesture? = none

// The position of the stroke that the next one will replace.
pub var redoing: Int? = none

pub live drawing = Drawing(@strokes)
pub live is_blank = @strokes.is_empty()
pub live is_out_of_chalk = @strokes.size >= max_strokes and @redoing is none
pub live can_undo = @history.can_undo()

// Only one pointer draws at a time, so a second finger or a resting palm does nothing.
pub fn press(pointer: Int, spot: Spot) {
  if @is_out_of_chalk or (@gesture is some(gesture) and gesture.pointer != pointer) { return }
  @gesture = Gesture { pointer, stroke: [spot] }
}

pub fn drag(pointer: Int, spot: Spot) {
  if @gesture?.pointer != pointer { return }
  if edit @gesture is some(gesture) and gesture.stroke.last() != spot { gesture.stroke.push(spot) }
}

pub fn lift(pointer: Int) {
  if @gesture?.pointer != pointer { return }
  finished = @gesture.take() else return
  if Frame.around(finished.stroke).span() < smallest_stroke { return }

  position = @redoing else @strokes.size
  var changed = copy @strokes
  if position < changed.size {
    changed[position] = finished.stroke
  } else {
    changed.push(finished.stroke)
  }

  change_to(changed)
  sound.recognized(@drawing.kind(@drawing.shape_from(position)))
}

pub fn drop_gesture(pointer: Int) {
  if @gesture?.pointer == pointer { @gesture = none }
}

pub fn toggle_redo(position: Int) {
  was_redoing = @redoing == position
  put_down_chalk()
  if not was_redoing { @redoing = position }
}

pub fn rub_out(position: Int) {
  var changed = copy @strokes
  changed.remove(position)
  change_to(changed)
}

pub fn wipe() { change_to([]) }

pub fn undo_last() {
  put_down_chalk()
  @history.undo(edit @strokes)
}

pub fn start_afresh() {
  wipe()
  @history.clear()
}

// Gives up a stroke that's half drawn, and any plan to redo one.
pub fn put_down_chalk() {
  @gesture = none
  @redoing = none
}

fn change_to(take changed: List<Stroke>) {
  put_down_chalk()
  @history.record(replace(edit @strokes, changed))
}
