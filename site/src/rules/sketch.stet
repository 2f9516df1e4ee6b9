// A sketch is a drawing with its stroke order, size and position taken out. The examiner is only
// ever given sketches, which is why none of those can affect a grade.
import ./stroke { Frame, Stroke }

// One stroke, enlarged in two ways. `placed` shows where it lies among the others. `alone` is what
// gets recognized, so that a later stroke can't change what an earlier one is taken for.
pub data Trace { placed: Stroke, alone: Stroke }
pub Trace is Ordered

pub type Sketch { pub readonly traces: List<Trace> }

pub fn Sketch.new(strokes: [Stroke]) -> Sketch { Sketch { traces: traces_of(strokes).sorted() } }

pub fn traces_of(strokes: [Stroke]) -> List<Trace> {
  frame = frame_of(strokes)
  strokes.map(stroke => trace_of(stroke, frame))
}

pub fn trace_of(stroke: Stroke, frame: Frame) -> Trace {
  Trace { placed: frame.enlarge(stroke), alone: Frame.around(stroke).enlarge(stroke) }
}

pub fn frame_of(strokes: [Stroke]) -> Frame {
  Frame.joining(strokes.map(stroke => Frame.around(stroke)))
}

// The position that each trace had before they were sorted.
pub fn sources_of(traces: List<Trace>) -> List<Int> {
  claim result.size == traces.size and result.all_distinct(source => source)
  claim every source in result { 0 <= source < traces.size }
  claim every position in 0..traces.size { result.has(position) }
  claim every i, source in result { identical(traces.sorted()[i], traces[source]) }

  sources = traces.sorted_indexes((a, b) => a < b)

  // Taking the traces in this order sorts them, and there's only one way to do that.
  spec picked = sources.map(source => traces[source])
  prove every a in traces {
    every b in traces {
      every c in traces { not (a < b and b < a) and (not a < c or a < b or b < c) }
    }
  } by {
    traces_are_ordered(a, b, c)
  }

  prove is_strict_weak_order(traces, (a, b) => a < b)
  proof only_one_sorted_order(traces, picked)
  sources
}

pub proof fn only_one_sorted_order(traces: List<Trace>, sorted: [Trace]) {
  require is_permutation(traces, sorted),
    every i in 1..sorted.size { not (sorted[i] < sorted[i - 1]) }
  claim identical(traces.sorted()[..], sorted)

  prove is_permutation(traces.sorted(), sorted)
  prove every i in 1..sorted.size {
    sorted[i - 1] < sorted[i] or identical(sorted[i - 1], sorted[i])
  }

  permutation_sorted(traces.sorted(), sorted, (a, b) => a < b)
}

proof fn traces_are_ordered(a: Trace, b: Trace, c: Trace) {
  claim not (a < b and b < a)
  claim if a < c { a < b or b < c }
}
