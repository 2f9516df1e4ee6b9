import ./figure { Figure }
import ./sketch { Sketch }

test "a diagram has its paper's number of shapes, each recognized and linked" (
  paper: Paper,
  candidate: Candidate,
) {
  figure = Figure(Sketch(invent(paper, candidate)))
  expect figure.shapes.size == paper.shape_count
  for i, shape in figure.shapes {
    expect shape.kind != :smudge
    expect figure.shapes.size.any_below(other => figure.are_linked(i, other))
  }

  if paper != :imp {
    expect [Kind.ring, Kind.bar, Kind.hook].all(
      kind => figure.shapes.any(shape => shape.kind == kind)
    )
  }
}

test "a candidate always gets the same diagram, and the next one gets another" {
  expect invent(:fiend, 7) == invent(:fiend, 7)
  expect invent(:fiend, 7) != invent(:fiend, 8)
}
