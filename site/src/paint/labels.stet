// Finds clear places on the slate to write in.
import math { tau }
import ../rules/drawing { Drawing }
import ../rules/geometry { Point }
import ../rules/stroke { slate_size }
import ../rules/wording { name_of }

const line_height = 50.0

// More room than this isn't worth moving farther away for.
const ample_room = 36.0

// The middle of a line of writing, and how far it stands off from what it's about.
data Berth { center: Point, half_width: F64, gap: F64 }

fn Berth.overlaps(self, other: Berth) -> Bool {
  offset = @center.minus(other.center)
  offset.x.abs() < @half_width + other.half_width + 12.0 and offset.y.abs() < line_height
}

// Everything that a new label has to keep away from.
pub type Clutter { chalk: List<Point>, taken: List<Berth> = [] }

pub fn Clutter.new(drawing: Drawing) -> Clutter {
  Clutter { chalk: drawing.shapes.flat_map(shape => shape.outline) }
}

pub fn Clutter.add(edit self, points: [Point]) { @chalk.extend(points) }

// Chooses the middle of a label at one of these gaps from a path, and keeps later labels off it.
// If all those places are taken, it goes farther out.
pub fn Clutter.place(edit self, path: [Point], half_width: F64, gaps: [F64]) -> Point {
  berths = gaps.flat_map(gap => berths_beside(path, half_width, gap))
  best = berths.max_by(berth => @merit(berth)) else panic("a label needs at least one gap")
  farther = gaps[gaps.size - 1] + line_height
  if @taken.any(other => best.overlaps(other)) and farther < F64(slate_size) {
    return @place(path, half_width, [farther])
  }

  @taken.push(best)
  best.center
}

fn berths_beside(path: [Point], half_width: F64, gap: F64) -> List<Berth> {
  var berths = List<Berth>()
  for part in 0..9 {
    anchor = path[part * path.size / 9]
    for eighth in 0..8 {
      heading = F64(eighth) * tau / 8.0
      x = anchor.x + heading.cos() * (half_width + gap - 12.0)
      y = anchor.y + heading.sin() * gap
      center = Point(x.clamp(half_width + 12.0, 988.0 - half_width), y.clamp(30, 970))
      berths.push(Berth { center, half_width, gap })
    }
  }

  berths
}

// Writing over chalk is untidy, but writing over other writing is far worse.
fn Clutter.merit(self, berth: Berth) -> F64 {
  var room = ample_room
  for point in @chalk {
    across = max((point.x - berth.center.x).abs() - berth.half_width, 0.0)
    if across < room {
      room = min(room, Point(across, point.y - berth.center.y).length())
    }
  }

  room - berth.gap * 0.15 - F64(@taken.count(other => berth.overlaps(other))) * 1000.0
}

pub data Label { words: Text, center: Point }

const label_gap = 38.0

fn half_width_of(words: Str) -> F64 { F64(words.size) * 7.5 }

// Keeps later writing off labels that have already been placed.
pub fn Clutter.add_labels(edit self, labels: [Label]) {
  for label in labels {
    @taken.push(Berth {
      center: label.center,
      half_width: half_width_of(label.words),
      gap: label_gap,
    })
  }
}

// A label for each shape.
pub fn Clutter.label(edit self, drawing: Drawing, name: fn(Int) -> Text) -> List<Label> {
  var labels = List<Label>()
  for i, shape in drawing.shapes {
    words = name(i)
    labels.push(Label { center: @place(shape.outline, half_width_of(words), [label_gap]), words })
  }

  labels
}

pub fn labels_for(drawing: Drawing) -> List<Label> {
  var clutter = Clutter(drawing)
  clutter.label(drawing, shape => name_of(drawing, shape))
}
