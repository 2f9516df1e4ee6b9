// Works out where in the player's drawing a missing shape should have gone.
import math { tau }
import ../rules/drawing { Drawing }
import ../rules/geometry { Point, center_of, width_of }
import ../rules/matching { Matching }
import ../rules/mistake { pairs_in }
import ../rules/relation { Meeting }
import ../rules/shape { Shape }

// A copy is seldom in proportion, and may be turned. So this places the shape by each of the others
// in turn, at several angles, and takes the first place that gets the most relations right.
pub fn where_it_belongs(
  missing: Int,
  matching: Matching,
  original: Drawing,
  attempt: Drawing,
) -> List<Point> {
  // The largest shapes are the surest guides, so they're tried first.
  pairs = pairs_in(matching).sorted_by(pair => -width_of(original.shapes[pair.original].outline))
  var ghosts = List<Shape>()
  for eighths in [0.0, 1.0, -1.0, 2.0, -2.0, 3.0, -3.0, 4.0] {
    for pair in pairs {
      (shown, copied) = (original.shapes[pair.original], attempt.shapes[pair.drawn])
      ghosts.push(
        carried(original.shapes[missing], shown.outline, copied.outline, eighths * tau / 8.0)
      )
    }
  }

  best = ghosts.find_min_by(ghost => pairs.count(pair => {
    found = Meeting(ghost, attempt.shapes[pair.drawn]).relation()
    found != original.figure.relation(missing, pair.original)
  }))

  if best is some(i) { ghosts[i].outline } else { original.shapes[missing].outline }
}

// Moves and resizes a shape along with a neighbor that has gone from one outline to another.
fn carried(shape: Shape, from: [Point], to: [Point], turn: F64) -> Shape {
  (old_center, new_center, scale) = (center_of(from), center_of(to), width_of(to) / width_of(from))
  shape.moved(point => {
    place = new_center.step(old_center.heading(point) + turn, old_center.distance(point) * scale)
    Point.at(place.nearest_spot())
  })
}
