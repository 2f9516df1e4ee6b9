// Works out where in the player's drawing a missing shape should have gone.
import math { tau }
import ../rules/drawing { Drawing }
import ../rules/geometry { Point, center_of, path_of, width_of }
import ../rules/matching { Matching }
import ../rules/mistake { pairs_in }
import ../rules/relation { Meeting }
import ../rules/shape { Shape, recognize }
import ../rules/sketch { Sketch }
import ../rules/stencil { stroke_along }
import ../rules/stroke { slate_size }

// A copy is seldom in proportion, and may be turned. So this places the shape by each of the others
// in turn, at several angles, and takes the first place that gets the most relations right.
pub fn where_it_belongs(
  missing: Int,
  matching: Matching,
  original: Drawing,
  attempt: Drawing,
) -> List<Point> {
  // The largest shapes are the surest guides, so they're tried first.
  pairs = pairs_in(matching).sorted_by(pair => -width_of(original.shapes[pair.original].outline))
  var ghosts = List<Shape>()
  for eighths in [0.0, 1.0, -1.0, 2.0, -2.0, 3.0, -3.0, 4.0] {
    for pair in pairs {
      (shown, copied) = (original.shapes[pair.original], attempt.shapes[pair.drawn])
      ghost = carried(original.shapes[missing], shown.outline, copied.outline, eighths * tau / 8.0)
      ghosts.push(on_slate(ghost))
    }
  }

  best = ghosts.find_min_by(ghost => pairs.count(pair => {
    found = Meeting(ghost, attempt.shapes[pair.drawn]).relation()
    found != original.figure.relation(missing, pair.original)
  }))

  if best is some(i) { ghosts[i].outline } else { original.shapes[missing].outline }
}

// Moves and resizes a shape along with a neighbor that has gone from one outline to another.
fn carried(shape: Shape, from: [Point], to: [Point], turn: F64) -> Shape {
  (old_center, new_center, scale) = (center_of(from), center_of(to), width_of(to) / width_of(from))
  shape.moved(point => {
    new_center.step(old_center.heading(point) + turn, old_center.distance(point) * scale)
  })
}

// A shape that overhangs is flattened against the edge, which keeps the rest of it in place. If
// that would make it another kind, it's moved in whole, and shrunk if it has to be.
fn on_slate(shape: Shape) -> Shape {
  flattened = stroke_along(shape.outline)
  if recognize(Sketch([flattened]).traces[0]).kind == shape.kind {
    return Shape { kind: shape.kind, outline: path_of(flattened) }
  }

  center = center_of(shape.outline)
  radius = shape.outline.map(point => point.distance(center)).max() else panic("it has points")
  reach = min(radius, F64(slate_size) / 2.0)
  far = F64(slate_size) - reach
  inside = Point(center.x.clamp(reach, far), center.y.clamp(reach, far))
  shape.moved(point => inside.plus(point.minus(center).times(reach / radius)))
}
