import ./figure { Figure }
import ./geometry { in_even_steps, length_of, path_of }
import ./sketch { Sketch }

// The length of one stroke whose chalk lies on top of the other's.
fn length_hidden(stroke: Stroke, other: Stroke) -> F64 {
  (points, beneath) = (in_even_steps(path_of(stroke), 200), path_of(other))
  F64(points.count(point => point.distance_from(beneath) < 4.0)) * length_of(points) / 200.0
}

test "a diagram has its paper's number of shapes, each recognized and linked" (
  paper: Paper,
  candidate: Candidate,
) {
  figure = Figure(Sketch(invent(paper, candidate)))
  expect figure.shapes.size == paper.shape_count
  for i, shape in figure.shapes {
    expect shape.kind != :smudge
    expect figure.shapes.size.any_below(other => figure.are_linked(i, other))
  }

  if paper != :imp {
    expect [Kind.ring, Kind.bar, Kind.hook].all(
      kind => figure.shapes.any(shape => shape.kind == kind)
    )
  }
}

// Where two lines cross, about ten units of each are hidden.
test "every bar and hook in a diagram can be seen from end to end" (
  paper: Paper,
  candidate: Candidate,
) {
  set_time_limit(2m)
  lines = invent(paper, candidate).filter(stroke => stroke.first() != stroke.last())
  expect lines.size >= min(paper.shape_count - 2, 2)
  for i, line in lines {
    for other in lines[..i] { expect length_hidden(line, other) < 30.0 }
  }
}

test "a candidate always gets the same diagram, and the next one gets another" {
  expect invent(:fiend, 7) == invent(:fiend, 7)
  expect invent(:fiend, 7) != invent(:fiend, 8)
}

test "a bar isn't laid along a hook's shank, where they'd look like one long hook" {
  [_, one, other] = invent(:imp, 41) else panic("this paper has a ring and two lines")
  expect length_hidden(one, other) < 30.0
}
