import ../rules/diagram { invent }
import ../rules/paper { Candidate, Paper }

test "every correction's number can be read, even on a copy of the wrong diagram" (
  shown: Paper,
  drawn: Paper,
  candidate: Candidate,
) {
  (original, attempt) = (Drawing(invent(shown, candidate)), Drawing(invent(drawn, candidate / 2)))
  verdict = Verdict(original, attempt)
  places =
    plan_corrections(verdict, original, attempt).map(correction => correction.numeral_place())
  expect places.size == verdict.notes.size
  for i, place in places {
    expect 20.0 < place.x < 980.0 and 20.0 < place.y < 980.0
    expect places[..i].all(other => other.distance(place) > 40.0)
  }
}
