import ./figure { Figure }
import ./geometry { in_even_steps, length_of, path_of }
import ./sketch { Sketch }
import ./stroke { grid_size }

// The length of one stroke whose chalk lies on top of the other's.
fn length_hidden(stroke: Stroke, other: Stroke) -> F64 {
  (points, beneath) = (in_even_steps(path_of(stroke), 200), path_of(other))
  F64(points.count(point => point.distance_from(beneath) < 4.0)) * length_of(points) / 200.0
}

test "a diagram has its paper's number of shapes, each recognized and linked" (
  paper: Paper,
  candidate: Candidate,
) {
  figure = Figure(Sketch(invent(paper, candidate)))
  expect figure.shapes.size == paper.shape_count
  for i, shape in figure.shapes {
    expect shape.kind != :smudge
    expect figure.shapes.size.any_below(other => figure.are_linked(i, other))
  }

  if paper != :imp {
    expect [Kind.ring, Kind.bar, Kind.hook].all(
      kind => figure.shapes.any(shape => shape.kind == kind)
    )
  }
}

// Where two lines cross, about ten units of each are hidden.
test "every bar and hook in a diagram can be seen from end to end" (
  paper: Paper,
  candidate: Candidate,
) {
  set_time_limit(2m)
  lines = invent(paper, candidate).filter(stroke => stroke.first() != stroke.last())
  expect lines.size >= min(paper.shape_count - 2, 2)
  for i, line in lines {
    for other in lines[..i] { expect length_hidden(line, other) < 30.0 }
  }
}

test "a candidate always gets the same diagram, and the next one gets another" {
  expect invent(:fiend, 7) == invent(:fiend, 7)
  expect invent(:fiend, 7) != invent(:fiend, 8)
}

test "a bar isn't laid along a hook's shank, where they'd look like one long hook" {
  [_, one, other] = invent(:imp, 41) else panic("this paper has a ring and two lines")
  expect length_hidden(one, other) < 30.0
}

// The first two are a rounding apart, the next two half a unit, and the last two four units.
test "diagrams are the same picture only if no screen could tell them apart" {
  expect is_same_picture(invent(:imp, 3881), invent(:imp, 12343))
  expect is_same_picture(invent(:imp, 16431), invent(:imp, 80381))
  expect not is_same_picture(invent(:imp, 21), invent(:imp, 69911))
}

test "a turned or mirrored diagram is another picture, and so is part of one" {
  shown = invent(:imp, 1)
  turned: List<Stroke> =
    shown.map(stroke => stroke.map(spot => Spot { x: grid_size - spot.y, y: spot.x }))
  mirrored: List<Stroke> =
    shown.map(stroke => stroke.map(spot => Spot { x: grid_size - spot.x, y: spot.y }))
  expect not is_same_picture(shown, turned) and not is_same_picture(shown, mirrored)
  expect not is_same_picture(shown, shown[1..]) and not is_same_picture(shown[1..], shown)
}

test "the diagrams that links have been shared to don't change" {
  sums = Paper.all.map(
    paper => List
      .filled_by(20, n => invent(paper, n * 5003))
      .sum(strokes => strokes.sum(stroke => stroke.sum(spot => spot.x + 2 * spot.y)))
  )
  expect sums == [3500025813, 4891361171, 6170328680, 7474202976, 8647787819, 9727602777]
}
