// Finds clear places on the slate to write in.
import math { tau }
import ../rules/drawing { Drawing }
import ../rules/geometry { Point }
import ../rules/wording { name_of }

// Everything that a new label has to keep away from.
pub type Clutter { points: List<Point> }

pub fn Clutter.new(drawing: Drawing) -> Clutter {
  Clutter { points: drawing.shapes.flat_map(shape => shape.outline) }
}

pub fn Clutter.add(edit self, points: [Point]) { @points.extend(points) }

// Chooses the middle of a label somewhere beside a path, and keeps later labels away from it.
pub fn Clutter.place(edit self, path: [Point], half_width: F64, gap: F64 = 38.0) -> Point {
  var places = List<Point>()
  for part in 0..10 {
    anchor = path[part * path.size / 10]
    for eighth in 0..8 {
      heading = F64(eighth) * tau / 8.0
      x = anchor.x + heading.cos() * (half_width + gap - 12.0)
      y = anchor.y + heading.sin() * gap
      places.push(Point(x.clamp(half_width + 12.0, 988.0 - half_width), y.clamp(30, 970)))
    }
  }

  best = places.max_by(place => @room_at(place, half_width)) else panic("there are always places")
  for side in [-1.0, -0.5, 0.0, 0.5, 1.0] {
    for edge in [-18.0, 18.0] { @points.push(best.plus(Point(side * half_width, edge))) }
  }

  best
}

fn Clutter.room_at(self, place: Point, half_width: F64) -> F64 {
  var room = F64.infinity()
  for point in @points {
    room =
      min(room, Point(max((point.x - place.x).abs() - half_width, 0.0), point.y - place.y).length())
  }

  room
}

pub data Label { words: Text, center: Point }

// A label for each shape.
pub fn Clutter.label(edit self, drawing: Drawing, name: fn(Int) -> Text) -> List<Label> {
  var labels = List<Label>()
  for i, shape in drawing.shapes {
    words = name(i)
    labels.push(Label { center: @place(shape.outline, F64(words.size) * 7.5), words })
  }

  labels
}

pub fn labels_for(drawing: Drawing) -> List<Label> {
  var clutter = Clutter(drawing)
  clutter.label(drawing, shape => name_of(drawing, shape))
}
