// The player's drawing, and the stroke that they're in the middle of.
import extra/undo
import ./rules/chalkwork { Chalkwork, Script }
import ./rules/drawing { Drawing }
import ./rules/geometry { in_units }
import ./rules/stroke { Frame, Spot, Stroke }
import ./sound

// A stroke smaller than this, in slate units, is a slip of the chalk and is ignored.
const smallest_stroke = 12.0

pub data Gesture { pointer: Int, stroke: Stroke }

var work = Chalkwork()
var history = undo.History<Chalkwork>.new()

pub var gesture: Gesture? = none

pub live strokes = @work.strokes
pub live redoing = @work.redoing
pub live drawing = Drawing(@strokes)
pub live is_blank = @strokes.is_empty()
pub live is_out_of_chalk = @work.is_out_of_chalk()
pub live can_undo = @history.can_undo()

// Only one pointer draws at a time. A finger never interrupts another pointer, but a pen or a mouse
// does, since what came first may be a resting palm.
pub fn press(pointer: Int, spot: Spot, is_finger: Bool) {
  is_busy = @gesture is some(gesture) and gesture.pointer != pointer
  if @is_out_of_chalk or (is_busy and is_finger) { return }
  @gesture = Gesture { pointer, stroke: [spot] }
}

pub fn drag(pointer: Int, spot: Spot) {
  if @gesture?.pointer != pointer { return }
  if edit @gesture is some(gesture) and gesture.stroke.last() != spot { gesture.stroke.push(spot) }
}

pub fn lift(pointer: Int) {
  if @gesture?.pointer != pointer { return }
  finished = @gesture.take() else return
  if in_units(Frame.around(finished.stroke).span()) < smallest_stroke { return }

  position = @redoing else @strokes.size
  var changed = copy @work
  changed.add(finished.stroke)
  change_to(changed)
  sound.recognized(@drawing.kind(@drawing.shape_from(position)))
}

pub fn drop_gesture(pointer: Int) {
  if @gesture?.pointer == pointer { @gesture = none }
}

pub fn toggle_redo(position: Int) {
  was_redoing = @redoing == position
  put_down_chalk()
  if not was_redoing { @work.redo(position) }
}

pub fn rub_out(position: Int) {
  var changed = copy @work
  changed.rub_out(position)
  change_to(changed)
}

pub fn wipe() { change_to(Chalkwork()) }

pub fn undo_last() {
  put_down_chalk()
  @history.undo(edit @work)
}

pub fn start_from(strokes: Script) {
  change_to(Chalkwork(strokes: strokes))
  @history.clear()
}

// Gives up a stroke that's half drawn, and any plan to redo one.
pub fn put_down_chalk() {
  @gesture = none
  @work.redo(none)
}

fn change_to(take changed: Chalkwork) {
  put_down_chalk()
  @history.record(replace(edit @work, changed))
}
