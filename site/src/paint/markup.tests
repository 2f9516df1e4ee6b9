import ../rules/diagram { invent }
import ../rules/hands { shrunk, star }
import ../rules/paper { Candidate, Paper }
import ../rules/stroke { Stroke }
import ../rules/wording { readings_of, remark_on }
import ./labels { labels_for }

fn expect_readable_numbers(shown: [Stroke], drawn: [Stroke]) {
  (original, attempt) = (Drawing(shown), Drawing(drawn))
  verdict = Verdict(original, attempt)
  places = plan_corrections(verdict, original, attempt, labels_for(attempt))
    .map(correction => correction.numeral_place())
  expect places.size == verdict.notes.size
  for i, place in places {
    expect 20.0 < place.x < 980.0 and 20.0 < place.y < 980.0
    expect places[..i].all(other => other.distance(place) > 40.0)
  }
}

test "every correction's number can be read, even on a copy of the wrong diagram" (
  shown: Paper,
  drawn: Paper,
  candidate: Candidate,
) {
  set_time_limit(2m)
  expect_readable_numbers(invent(shown, candidate), invent(drawn, candidate / 2))
}

test "every correction's number can be read when all the mistakes are in one place" {
  cornered = star.map(stroke => shrunk(stroke, 0.1))
  expect_readable_numbers(invent(:archdemon, 77), each(star, cornered))
}

test "any scrawl can be read, marked and corrected" (strokes: List<Stroke>) {
  set_time_limit(2m)

  // The page refuses a thirteenth stroke.
  attempt = Drawing(strokes.first_items(12))
  original = Drawing(invent(:gremlin, 3))
  verdict = Verdict(original, attempt)
  expect readings_of(attempt).size == attempt.strokes.size
  expect verdict.notes.all(note => remark_on(note, original, attempt).ends_with("."))
  expect plan_corrections(verdict, original, attempt, labels_for(attempt))
    .all(correction => correction.center.length().is_finite())
}
