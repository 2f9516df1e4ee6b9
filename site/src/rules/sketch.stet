// A sketch is a drawing with its stroke order, size and position taken out. The examiner is only
// ever given sketches, which is why none of those can affect a grade.
import ./stroke { Frame, Stroke }

// One stroke, enlarged in two ways. `placed` shows where it lies among the others. `alone` is what
// gets recognized, so that a later stroke can't change what an earlier one is taken for.
pub data Trace { placed: Stroke, alone: Stroke }
pub Trace is Ordered

pub type Sketch { pub readonly traces: List<Trace> }

pub fn Sketch.new(strokes: [Stroke]) -> Sketch { Sketch { traces: traces_of(strokes).sorted() } }

pub fn traces_of(strokes: [Stroke]) -> List<Trace> {
  frame = frame_of(strokes)
  strokes.map(stroke => trace_of(stroke, frame))
}

pub fn trace_of(stroke: Stroke, frame: Frame) -> Trace {
  Trace { placed: frame.enlarge(stroke), alone: Frame.around(stroke).enlarge(stroke) }
}

pub fn frame_of(strokes: [Stroke]) -> Frame {
  Frame.joining(strokes.map(stroke => Frame.around(stroke)))
}
