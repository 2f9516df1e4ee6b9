// Neat rings, bars and hooks, as the examiner draws them.
import math { pi, tau }
import ./geometry { Point, in_even_steps }
import ./shape { Shape, outline_steps }
import ./stroke { Stroke }

pub table Curl     | sign: F64 {
  clockwise        | 1.0
  counterclockwise | -1.0
}

pub fn ring(center: Point, radius: F64) -> Shape {
  var outline = arc(center, radius, 0.0, tau)
  outline[outline_steps] = outline[0]
  Shape { kind: :ring, outline }
}

pub fn bar(from: Point, to: Point) -> Shape {
  Shape { kind: :bar, outline: in_even_steps([from, to], outline_steps) }
}

// A straight shank, and then a little over half a turn.
pub fn hook(foot: Point, neck: Point, curl: Curl, radius: F64 = 48.0) -> Shape {
  center = neck.step(foot.heading(neck) + curl.sign * pi / 2.0, radius)
  crook = arc(center, radius, center.heading(neck), curl.sign * pi * 1.2)
  Shape { kind: :hook, outline: in_even_steps([foot] + crook, outline_steps) }
}

pub fn arc(center: Point, radius: F64, start: F64, sweep: F64) -> List<Point> {
  List.filled_by(
    outline_steps + 1,
    i => center.step(start + sweep * F64(i) / F64(outline_steps), radius),
  )
}

pub fn stroke_along(path: [Point]) -> Stroke { path.map(point => point.nearest_spot()) }
