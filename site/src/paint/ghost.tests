import ../rules/diagram { invent }
import ../rules/hands { bar, ring }
import ../rules/paper { Candidate, Paper }
import ../rules/shape { Kind }
import ../rules/sketch { traces_of }
import ../rules/stroke { Stroke }
import ../rules/verdict { Verdict }

// Leaves one shape out of a true copy, and fills the slate with the rest. Gives the kind of each
// shape that's missed, and what the dotted one would be taken for.
fn kinds_dotted_in(diagram: [Stroke], left_out: Int) -> List<(Kind, Kind)> {
  rest = diagram[..left_out] + diagram[left_out + 1..]
  (original, attempt) = (Drawing(diagram), Drawing(traces_of(rest).map(trace => trace.placed)))
  marking = Verdict(original, attempt).marking
  marking.mistakes.filter_map(mistake => {
    :missing(shape) = mistake else return none
    dotted = where_it_belongs(shape, marking.matching, original, attempt)
    (original.kind(shape), Drawing([stroke_along(dotted)]).kind(0))
  })
}

test "tracing the dotted shape mends the drawing, even if that's turned or out of proportion" {
  original = Drawing([ring(400, 500, 250), bar(550, 500, 800, 500), ring(880, 500, 80)])
  strokes: List<Stroke> = [
    ring(300, 300, 120),
    each(bar(330, 300, 700, 300), bar(300, 330, 300, 700)),
  ]
  marking = Verdict(original, Drawing(strokes)).marking
  [:missing(shape)] = marking.mistakes else panic("only the small ring should be missing")
  dotted = where_it_belongs(shape, marking.matching, original, Drawing(strokes))
  expect Verdict(original, Drawing(strokes + [stroke_along(dotted)])).notes == []
}

test "a missing hook is dotted in as a hook, though it belongs off the slate" {
  expect kinds_dotted_in(invent(:imp, 8), 2) == [(:hook, :hook)]
}

test "any missing shape is dotted in as its own kind" (paper: Paper, candidate: Candidate) {
  set_time_limit(2m)
  kinds = kinds_dotted_in(invent(paper, candidate), candidate % paper.shape_count)
  expect not kinds.is_empty()
  for (wanted, dotted) in kinds { expect dotted == wanted }
}
