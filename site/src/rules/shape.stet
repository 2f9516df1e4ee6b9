// Recognizes a stroke as a ring, a bar or a hook. It's generous, since neatness isn't examined.
import ./geometry { Point, girth_of, in_even_steps, length_of, path_of, turn_between }
import ./lap { best_lap }
import ./sketch { Trace, trace_of }
import ./stroke { Frame, Stroke }

// A smudge is any stroke that isn't one of the other three.
pub type Kind = ring | bar | hook | smudge

// A ring's outline ends where it began.
pub data Shape { kind: Kind, outline: List<Point> } where outline.size > 0

pub fn Shape.ends(self) -> List<Point> {
  if @kind == :ring { [] } else { [@outline[0], @outline[@outline.size - 1]] }
}

pub fn Shape.moved(self, move: fn(Point) -> Point) -> Shape {
  Shape { kind: @kind, outline: @outline.map(point => move(point)) }
}

pub const outline_steps = 40

// The widest gap that a ring may be left with, as a share of its girth.
const widest_gap = 0.42

// How much longer a bar may be than the straight way between its ends.
const longest_detour = 1.15

pub fn recognize(trace: Trace) -> Shape {
  path = in_even_steps(path_of(trace.alone), outline_steps)
  outline = in_even_steps(path_of(trace.placed), outline_steps)
  lap = best_lap(path)
  if is_ring(path, lap.cut_from(path)) {
    return Shape { kind: :ring, outline: lap.cut_from(outline) }
  }

  Shape { kind: if is_bar(path) { :bar } else if is_hook(path) { :hook } else { :smudge }, outline }
}

// What else is on the slate can't change what a stroke is taken for.
pub proof fn kind_ignores_other_strokes(stroke: Stroke, frame: Frame, other_frame: Frame) {
  claim if recognize(trace_of(stroke, frame)) returns shape
      and recognize(trace_of(stroke, other_frame)) returns other {
    shape.kind == other.kind
  }
}

fn is_ring(path: [Point], lap: [Point]) -> Bool {
  girth = girth_of(lap)
  gap = lap[0].distance(lap[lap.size - 2])
  girth > length_of(lap) / 8.0
    and gap < girth * widest_gap
    and path.all(point => point.distance_from(lap) < girth * widest_gap)
    and not is_spiral(path, lap, girth)
}

// A spiral may keep near its middle lap, but it's long, and strays from that lap at both ends.
fn is_spiral(path: [Point], lap: [Point], girth: F64) -> Bool {
  strays = path[0].distance_from(lap) + path[path.size - 1].distance_from(lap)
  length_of(path) > length_of(lap) * 1.5 and strays > girth * 0.5
}

fn is_bar(path: [Point]) -> Bool {
  reach = path[0].distance(path[path.size - 1])
  length_of(in_even_steps(path, 20)) < reach * longest_detour or is_gone_over(path)
}

// Whether the chalk went back and forth along one line.
fn is_gone_over(path: [Point]) -> Bool {
  end = path.max_by(point => point.distance(path[0])) else return false
  start = path.max_by(point => point.distance(end)) else return false
  path.all(point => point.distance_from([start, end]) < start.distance(end) * 0.06)
}

// A hook bends mostly one way, by more than a bar does and by less than a spiral.
fn is_hook(path: [Point]) -> Bool {
  turns = turns_along(in_even_steps(path, 14))
  clockwise = turns.sum(turn => max(turn, 0.0)).to_degrees()
  counterclockwise = turns.sum(turn => max(-turn, 0.0)).to_degrees()
  (bend, counterbend) = (max(clockwise, counterclockwise), min(clockwise, counterclockwise))
  60.0 < bend - counterbend < 400.0 and counterbend < bend * 0.45
}

fn turns_along(path: [Point]) -> List<F64> {
  List.filled_by(
    path.size - 2,
    i => turn_between(path[i].heading(path[i + 1]), path[i + 1].heading(path[i + 2])),
  )
}
