import ../rules/hands { bar, ring }
import ../rules/stencil { stroke_along }
import ../rules/stroke { Stroke }
import ../rules/verdict { Verdict }

test "tracing the dotted shape mends the drawing, even if that's turned or out of proportion" {
  original = Drawing([ring(400, 500, 250), bar(550, 500, 800, 500), ring(880, 500, 80)])
  strokes: List<Stroke> = [
    ring(300, 300, 120),
    each(bar(330, 300, 700, 300), bar(300, 330, 300, 700)),
  ]
  marking = Verdict(original, Drawing(strokes)).marking
  [:missing(shape)] = marking.mistakes else panic("only the small ring should be missing")
  dotted = where_it_belongs(shape, marking.matching, original, Drawing(strokes))
  expect Verdict(original, Drawing(strokes + [stroke_along(dotted)])).notes == []
}
