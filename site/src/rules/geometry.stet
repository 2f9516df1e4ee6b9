// Points, and paths made of straight steps between them.
import math { pi, tau }
import ./stroke { Spot, grid_size, steps_per_unit }

pub data Point { x: F64, y: F64 }

pub fn Point.new(x: F64, y: F64) -> Point { Point { x, y } }
pub fn Point.at(spot: Spot) -> Point { Point(in_units(spot.x), in_units(spot.y)) }
pub fn Point.plus(self, other: Point) -> Point { Point(@x + other.x, @y + other.y) }
pub fn Point.minus(self, other: Point) -> Point { Point(@x - other.x, @y - other.y) }
pub fn Point.times(self, factor: F64) -> Point { Point(@x * factor, @y * factor) }
pub fn Point.dot(self, other: Point) -> F64 { @x * other.x + @y * other.y }
pub fn Point.cross(self, other: Point) -> F64 { @x * other.y - @y * other.x }
pub fn Point.length(self) -> F64 { @dot(self).sqrt() }
pub fn Point.distance(self, other: Point) -> F64 { @minus(other).length() }
pub fn Point.heading(self, to: Point) -> F64 { (to.y - @y).atan2(to.x - @x) }
pub fn Point.toward(self, to: Point, share: F64) -> Point { @plus(to.minus(self).times(share)) }

pub fn Point.step(self, heading: F64, distance: F64) -> Point {
  Point(@x + heading.cos() * distance, @y + heading.sin() * distance)
}

pub fn in_units(steps: Int) -> F64 { F64(steps) / F64(steps_per_unit) }

pub fn Point.nearest_spot(self) -> Spot { on_grid(@times(F64(steps_per_unit))) }

// `width` is how many pixels there are across the slate. Each is a whole number of steps, so that a
// drawing is rounded alike wherever it's made. That puts the chalk out by less than half a pixel.
pub fn spot_at_pixel(pixel: Point, width: F64) -> Spot {
  on_grid(pixel.times((F64(grid_size) / width).round()))
}

// Chalk that's dragged off the slate runs along its edge.
fn on_grid(steps: Point) -> Spot {
  Spot {
    x: steps.x.round().to_int_clamped(0, grid_size),
    y: steps.y.round().to_int_clamped(0, grid_size),
  }
}

pub fn path_of(stroke: [Spot]) -> List<Point> { stroke.map(spot => Point.at(spot)) }

// The shorter turn from one heading to another, which is positive if it's clockwise.
pub fn turn_between(from: F64, to: F64) -> F64 { (to - from + pi).floor_mod(tau) - pi }

pub fn length_of(path: [Point]) -> F64 {
  var length = 0.0
  for i in 1..path.size { length += path[i - 1].distance(path[i]) }
  length
}

pub fn center_of(path: [Point]) -> Point {
  Point(path.sum(point => point.x), path.sum(point => point.y)).times(1.0 / F64(path.size))
}

// The greatest distance between two of the path's points.
pub fn width_of(path: [Point]) -> F64 {
  (from, to) = farthest_apart(path)
  path[from].distance(path[to])
}

// The positions of those two points, in order.
pub fn farthest_apart(path: [Point]) -> (Int, Int) {
  var width = 0.0, positions = (0, 0)
  for to, point in path {
    for from, other in path[..to] {
      distance = point.distance(other)
      if distance > width { (width, positions) = (distance, (from, to)) }
    }
  }

  positions
}

// The area inside a path that ends where it began.
pub fn area_of(path: [Point]) -> F64 {
  var doubled = 0.0
  for i in 1..path.size { doubled += path[i - 1].cross(path[i]) }
  doubled.abs() / 2.0
}

// For a circle this is the diameter, and it shrinks toward nothing as a loop is flattened.
pub fn girth_of(path: [Point]) -> F64 { 4.0 * area_of(path) / length_of(path) }

// The same path in steps of equal length, however fast or slowly each part of it was drawn.
pub fn in_even_steps(path: [Point], steps: Int) -> List<Point> {
  require path.size > 0 and steps > 0

  stride = length_of(path) / F64(steps)
  var points: List<Point> = [path[0]], walked = 0.0
  for i in 1..path.size {
    leg = path[i - 1].distance(path[i])
    while points.size < steps and F64(points.size) * stride < walked + leg {
      points.push(path[i - 1].toward(path[i], (F64(points.size) * stride - walked) / leg))
    }

    walked += leg
  }

  points.grow_to(steps + 1, path[path.size - 1])
  points
}

pub fn Point.nearest_on(self, path: [Point]) -> Point {
  require path.size > 0

  var nearest = path[0], shortest = @distance(path[0])
  for i in 1..path.size {
    point = @nearest_between(path[i - 1], path[i])
    distance = @distance(point)
    if distance < shortest { (nearest, shortest) = (point, distance) }
  }

  nearest
}

fn Point.nearest_between(self, from: Point, to: Point) -> Point {
  leg = to.minus(from)
  if leg.dot(leg) == 0.0 { return from }
  from.toward(to, (@minus(from).dot(leg) / leg.dot(leg)).clamp(0.0, 1.0))
}

pub fn Point.distance_from(self, path: [Point]) -> F64 { @distance(@nearest_on(path)) }

// Where the step from one point to another passes through a path.
pub fn crossings(from: Point, to: Point, path: [Point]) -> List<Point> {
  var found = List<Point>()
  for i in 1..path.size {
    (start, end) = (path[i - 1], path[i])

    // Without this, rounding could make two distant parts of one straight line seem to cross.
    if not overlaps(from.y, to.y, start.y, end.y) or not overlaps(from.x, to.x, start.x, end.x) {
      continue
    }

    (before, after) = (side_of(from, start, end), side_of(to, start, end))

    // A point that's exactly on a line counts as being to one side of it, so that passing through
    // a corner of the path is counted once.
    if (before > 0.0) == (after > 0.0) { continue }
    if (side_of(start, from, to) > 0.0) == (side_of(end, from, to) > 0.0) { continue }
    found.push(from.toward(to, before / (before - after)))
  }

  found
}

fn side_of(point: Point, from: Point, to: Point) -> F64 { to.minus(from).cross(point.minus(from)) }

fn overlaps(from: F64, to: F64, start: F64, end: F64) -> Bool {
  min(from, to) <= max(start, end) and min(start, end) <= max(from, to)
}
