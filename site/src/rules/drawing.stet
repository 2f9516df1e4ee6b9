// Strokes on the slate, together with the figure that the examiner sees in them.
import ./figure { Figure }
import ./geometry { Point, in_units }
import ./relation { Meeting }
import ./shape { Kind, Shape, recognize }
import ./sketch { Sketch, frame_of, sources_of, trace_of, traces_of }
import ./stroke { Stroke, slate_size }

pub type Drawing {
  pub readonly strokes: List<Stroke>,
  pub readonly figure: Figure,
  // The figure's shapes, put back where they were drawn.
  pub readonly shapes: List<Shape>,
  // For each shape, the position of the stroke that it came from.
  pub readonly sources: List<Int>,
  pub readonly touch_points: List<Point>,
}
  // What gets marked has no order, size or position left in it.
  claim identical(@figure, Figure(Sketch(@strokes)))
  // Each stroke is the source of exactly one shape.
  claim @sources.size == @strokes.size == @shapes.size == @figure.shapes.size
  claim @sources.all_distinct(source => source)
  claim every source in @sources { 0 <= source < @strokes.size }
  claim every position in 0..@strokes.size { @sources.has(position) }
  // A shape was recognized from its source, and is shown as the kind that it's marked as.
  claim every shape, source in @sources {
    identical(@figure.shapes[shape], recognize(trace_of(@strokes[source], frame_of(@strokes))))
  }
  claim every i, shape in @shapes { shape.kind == @figure.shapes[i].kind }

pub fn Drawing.new(strokes: [Stroke]) -> Drawing {
  claim result.strokes == strokes

  figure = Figure(Sketch(strokes))
  frame = frame_of(strokes)
  corner = Point(in_units(frame.left), in_units(frame.top))
  scale = in_units(frame.span()) / F64(slate_size)
  shapes = figure.shapes.map(shape => shape.moved(point => point.times(scale).plus(corner)))
  sources = sources_of(traces_of(strokes))
  Drawing { touch_points: touch_points_of(shapes, figure), strokes, figure, shapes, sources }
}

// The shape that the stroke at this position became.
pub fn Drawing.shape_from(self, position: Int) -> Int {
  claim @sources.get(result) == position

  @sources.find(position) else panic("there's no such stroke")
}

pub fn Drawing.kind(self, shape: Int) -> Kind { @shapes[shape].kind }

pub fn Drawing.meeting(self, first: Int, second: Int) -> Meeting {
  Meeting(@shapes[first], @shapes[second])
}

fn touch_points_of(shapes: [Shape], figure: Figure) -> List<Point> {
  var points = List<Point>()
  for first, shape in shapes {
    for second, other in shapes[..first] {
      if shape.kind == :smudge or other.kind == :smudge { continue }
      if figure.relation(first, second).is_touch() { points.append(where_they_touch(shape, other)) }
    }
  }

  points
}

// That's usually one place, but a bar across a ring touches it at both ends.
fn where_they_touch(first: Shape, second: Shape) -> List<Point> {
  meeting = Meeting(first, second)
  ends = first.ends().filter(end => end.distance_from(second.outline) <= meeting.slack)
    + second.ends().filter(end => end.distance_from(first.outline) <= meeting.slack)
  [meeting.place()] + ends.filter(end => end.distance(meeting.place()) > meeting.slack * 4.0)
}
