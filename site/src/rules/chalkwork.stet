// The strokes that the player has made, and the one that they've asked to redo.
import ./stroke { Stroke }

pub const max_strokes = 12

// A slate's strokes, as they're saved and handed in.
pub type Script = List<Stroke> where it.size <= max_strokes

pub type Chalkwork {
  pub readonly strokes: List<Stroke>,
  // The position of the stroke that the next one will replace.
  pub readonly redoing: Int?,
}
  claim @strokes.size <= max_strokes
  claim if @redoing is some(position) { 0 <= position < @strokes.size }

pub fn Chalkwork.new(strokes: Script = []) -> Chalkwork {
  claim result.strokes == strokes

  Chalkwork { strokes, redoing: none }
}

pub fn Chalkwork.is_out_of_chalk(self) -> Bool { @strokes.size >= max_strokes and @redoing is none }

pub fn Chalkwork.add(edit self, stroke: Stroke) {
  // A redo replaces the stroke that was chosen, even on a full slate, and leaves the rest alone.
  claim @strokes == match old @redoing {
    some(position) => (old @strokes).with_item_at(position, stroke)
    none => if old @strokes.size < 12 { old @strokes + [stroke] } else { old @strokes }
  }

  claim @redoing is none

  if @is_out_of_chalk() { return }
  if @redoing.take() is some(position) {
    @strokes[position] = stroke
  } else {
    @strokes.push(stroke)
  }
}

pub fn Chalkwork.redo(edit self, position: Int?) {
  require if position is some(at) { 0 <= at < @strokes.size } else { true }
  claim @redoing == position and @strokes == old @strokes

  @redoing = position
}

pub fn Chalkwork.rub_out(edit self, position: Int) {
  require 0 <= position < @strokes.size
  claim @strokes == (old @strokes).without(position)

  // The later strokes move up, so a redo that was kept could land on the wrong one.
  claim @redoing is none

  @redoing = none
  @strokes.remove(position)
}
