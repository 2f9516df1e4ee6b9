// Strokes for tests to draw with, by steady hands and shaky ones.
import math { tau }
import random { Rng }
import ./geometry { Point, in_even_steps, path_of, width_of }
import ./stencil { stroke_along }
import ./stroke { Stroke }

pub fn ring(x: F64, y: F64, radius: F64) -> Stroke {
  stroke_along(stencil.ring(Point(x, y), radius).outline)
}

// A ring that takes a page test only eight moves of the pointer.
pub fn octagon(x: F64, y: F64, radius: F64) -> Stroke {
  stroke_along(List.filled_by(9, i => Point(x, y).step(F64(i) * tau / 8.0, radius)))
}

pub fn bar(x: F64, y: F64, to_x: F64, to_y: F64) -> Stroke { through([(x, y), (to_x, to_y)]) }

pub fn hook(x: F64, y: F64, neck_x: F64, neck_y: F64) -> Stroke {
  stroke_along(stencil.hook(Point(x, y), Point(neck_x, neck_y), :clockwise).outline)
}

// Twelve bars through one point.
pub const star: List<Stroke> =
  List.filled_by(12, i => bar(20.0 + F64(i) * 80.0, 20, 980.0 - F64(i) * 80.0, 980))

// Short bars in a row, in the margin above any diagram.
pub fn strays(count: Int) -> List<Stroke> {
  List.filled_by(count, i => bar(60.0 + F64(i) * 100.0, 15, 60.0 + F64(i) * 100.0, 75))
}

pub fn through(corners: [(F64, F64)]) -> Stroke {
  stroke_along(corners.map(((x, y)) => Point(x, y)))
}

// A ring that begins anywhere, and falls short or goes on past its start without quite meeting it.
pub fn careless_ring(center: Point, radius: F64, edit rng: Rng) -> Stroke {
  (start, laps, drift) = (rng.float(), 0.95 + rng.float() * 0.3, (rng.float() - 0.5) * 0.24)
  stroke_along(List.filled_by(61, i => {
    share = F64(i) / 60.0
    center.step((start + share * laps) * tau, radius * (1.0 + drift * (share - 0.5)))
  }))
}

// The stroke as it would be drawn smaller, and rounded to the slate's grid.
pub fn shrunk(stroke: Stroke, scale: F64) -> Stroke {
  stroke_along(path_of(stroke).map(point => point.times(scale)))
}

// The stroke as a person might copy it: with a slow wander, a tremor, and from either end.
pub fn shaky(stroke: Stroke, edit rng: Rng) -> Stroke {
  var path = in_even_steps(path_of(stroke), 60)
  wander = min(width_of(path) * 0.03, 9.0)
  phase = rng.float() * tau
  for i in 0..path.size {
    path[i] = path[i].step(phase + F64(i) * 0.16, wander).step(rng.float() * tau, 1.5)
  }

  if rng.chance(0.5) { path.reverse() }
  stroke_along(path)
}
