// The proof that stroke order, size and position never affect a grade.
import ./figure { Figure }
import ./marking { mark }
import ./sketch { Sketch, Trace, frame_of, only_one_sorted_order, trace_of, traces_of }
import ./stroke { Coordinate, Frame, Offset, Spot, Stroke, greatest, grid_size, least, stretch }

// Multiplies every length by `times / over`, and moves everything by `dx / over` and `dy / over`.
pub data Move { times: Int, over: Int, dx: Int, dy: Int } where times > 0 and over > 0

spec fn moves(move: Move, shift: Int, from: Int, to: Int) -> Bool {
  opaque
  to * move.over == from * move.times + shift
}

spec fn moves_spot(move: Move, from: Spot, to: Spot) -> Bool {
  moves(move, move.dx, from.x, to.x) and moves(move, move.dy, from.y, to.y)
}

spec fn moves_stroke(move: Move, from: [Spot], to: [Spot]) -> Bool {
  from.size == to.size and every i in 0..from.size { moves_spot(move, from[i], to[i]) }
}

pub spec fn moves_drawing(move: Move, from: [Stroke], to: [Stroke]) -> Bool {
  from.size == to.size and every i in 0..from.size { moves_stroke(move, from[i], to[i]) }
}

spec fn moves_frame(move: Move, from: Frame, to: Frame) -> Bool {
  moves(move, move.dx, from.left, to.left)
    and moves(move, move.dx, from.right, to.right)
    and moves(move, move.dy, from.top, to.top)
    and moves(move, move.dy, from.bottom, to.bottom)
}

// Take any drawing, shuffle its strokes, and then resize and move it. It gets the same marks, for
// the same mistakes.
pub proof fn marking_is_fair(
  original: Figure,
  drawing: [Stroke],
  shuffled: [Stroke],
  move: Move,
  moved: [Stroke],
) {
  require is_permutation(drawing, shuffled), moves_drawing(move, shuffled, moved)
  claim identical(mark(original, Figure(Sketch(drawing))), mark(original, Figure(Sketch(moved))))

  sketch_ignores_order(drawing, shuffled)
  sketch_ignores_size_and_position(move, shuffled, moved)
}

proof fn sketch_ignores_order(drawing: [Stroke], shuffled: [Stroke]) {
  require is_permutation(drawing, shuffled)
  claim identical(Sketch(drawing), Sketch(shuffled))

  joining_ignores_order(
    drawing.map(stroke => Frame.around(stroke)),
    shuffled.map(stroke => Frame.around(stroke)),
  )

  // Both have the same frame, so their traces differ only in order.
  prove frame_of(drawing) == frame_of(shuffled)
  sorting_ignores_order(traces_of(drawing), traces_of(shuffled))
}

proof fn sorting_ignores_order(traces: List<Trace>, shuffled: List<Trace>) {
  require is_permutation(traces, shuffled)
  claim identical(traces.sorted(), shuffled.sorted())

  sorted = shuffled.sorted()
  prove every i in 1..sorted.size { not (sorted[i] < sorted[i - 1]) }
  only_one_sorted_order(traces, sorted)
}

proof fn joining_ignores_order(frames: [Frame], shuffled: [Frame]) {
  require is_permutation(frames, shuffled)
  claim Frame.joining(frames) == Frame.joining(shuffled)

  extremes_ignore_order(frames.map(frame => frame.left), shuffled.map(frame => frame.left))
  extremes_ignore_order(frames.map(frame => frame.top), shuffled.map(frame => frame.top))
  extremes_ignore_order(frames.map(frame => frame.right), shuffled.map(frame => frame.right))
  extremes_ignore_order(frames.map(frame => frame.bottom), shuffled.map(frame => frame.bottom))
}

proof fn extremes_ignore_order(values: [Coordinate], shuffled: [Coordinate]) {
  require is_permutation(values, shuffled)
  claim least(values) == least(shuffled) and greatest(values) == greatest(shuffled)
}

proof fn sketch_ignores_size_and_position(move: Move, drawing: [Stroke], moved: [Stroke]) {
  require moves_drawing(move, drawing, moved)
  claim identical(Sketch(drawing), Sketch(moved))

  if drawing.is_empty() { return }
  prove every i in 0..drawing.size {
    moves_frame(move, Frame.around(drawing[i]), Frame.around(moved[i]))
  } by {
    around_moves(move, drawing[i], moved[i])
  }

  joining_moves(
    move,
    drawing.map(stroke => Frame.around(stroke)),
    moved.map(stroke => Frame.around(stroke)),
  )
  (frame, moved_frame) = (frame_of(drawing), frame_of(moved))
  prove every i in 0..drawing.size {
    trace_of(drawing[i], frame) == trace_of(moved[i], moved_frame)
  } by {
    enlarging_undoes(move, frame, moved_frame, drawing[i], moved[i])
    enlarging_undoes(move, Frame.around(drawing[i]), Frame.around(moved[i]), drawing[i], moved[i])
  }

  // The frames move with the strokes, so enlarging them gives the very same traces.
  prove traces_of(drawing) == traces_of(moved)
}

proof fn around_moves(move: Move, from: Stroke, to: Stroke) {
  require moves_stroke(move, from, to)
  claim moves_frame(move, Frame.around(from), Frame.around(to))

  joining_moves(move, from.map(spot => Frame.at(spot)), to.map(spot => Frame.at(spot)))
}

proof fn joining_moves(move: Move, from: [Frame], to: [Frame]) {
  require from.size == to.size > 0, every i in 0..from.size { moves_frame(move, from[i], to[i]) }
  claim moves_frame(move, Frame.joining(from), Frame.joining(to))

  extremes_move(move, move.dx, from.map(frame => frame.left), to.map(frame => frame.left))
  extremes_move(move, move.dy, from.map(frame => frame.top), to.map(frame => frame.top))
  extremes_move(move, move.dx, from.map(frame => frame.right), to.map(frame => frame.right))
  extremes_move(move, move.dy, from.map(frame => frame.bottom), to.map(frame => frame.bottom))
}

proof fn extremes_move(move: Move, shift: Int, from: [Coordinate], to: [Coordinate]) {
  require from.size == to.size > 0, every i in 0..from.size { moves(move, shift, from[i], to[i]) }
  claim moves(move, shift, least(from), least(to))
  claim moves(move, shift, greatest(from), greatest(to))
}

proof fn enlarging_undoes(move: Move, frame: Frame, moved_frame: Frame, from: Stroke, to: Stroke) {
  require moves_frame(move, frame, moved_frame), moves_stroke(move, from, to)
  claim frame.enlarge(from) == moved_frame.enlarge(to)

  prove every i in 0..from.size { frame.enlarge(from)[i] == moved_frame.enlarge(to)[i] } by {
    stretching_undoes(
      move,
      from[i].x - frame.left,
      to[i].x - moved_frame.left,
      frame.span(),
      moved_frame.span(),
    )
    stretching_undoes(
      move,
      from[i].y - frame.top,
      to[i].y - moved_frame.top,
      frame.span(),
      moved_frame.span(),
    )
  }
}

proof fn stretching_undoes(
  move: Move,
  offset: Offset,
  moved_offset: Offset,
  span: Offset,
  moved_span: Offset,
) {
  require moves(move, 0, offset, moved_offset), moves(move, 0, span, moved_span)
  claim stretch(offset, span) == stretch(moved_offset, moved_span)

  if 0 < offset < span {
    equal_fractions_round_alike(offset * grid_size, span, moved_offset * grid_size, moved_span)
  }
}

proof fn equal_fractions_round_alike(a: Int, b: Int, c: Int, d: Int) {
  require a >= 0, b > 0, c >= 0, d > 0, a * d == c * b
  claim a / b == c / d

  whole = a / b
  prove whole * b * d <= a * d < (whole + 1) * b * d
}
