// People often draw a ring more than once round, and this picks the one lap that counts.
import math { tau }
import ./geometry { Point, center_of, length_of, turn_between }

// Where a lap begins and ends, in steps along a path. Either may be partway through a step.
pub type Lap { from: F64, to: F64 }

const laps_compared = 17

// This is the whole path if it never gets round. Otherwise it's an average of the possible laps,
// which favors those that come closest to closing. Taking just the closest would let a rounding
// error choose between two that are far apart.
pub fn best_lap(path: [Point]) -> Lap {
  swept = angles_swept(path)
  first = swept.min() else 0.0
  overlap = (swept.max() else 0.0) - first - tau
  if overlap <= 0.0 { return Lap { from: 0, to: F64(path.size - 1) } }

  // Gaps that are much smaller than this are all about as good.
  small_gap = length_of(path) / 80.0
  var total = 0.0, weights = 0.0
  for i in 0..laps_compared {
    start = first + overlap * (F64(i) + 0.5) / F64(laps_compared)
    lap = lap_from(start, swept)
    gap = point_at(lap.from, path).distance(point_at(lap.to, path)) + small_gap
    total += start / (gap * gap)
    weights += 1.0 / (gap * gap)
  }

  lap_from(total / weights, swept)
}

// This part of a path, joined up so that it ends where it began.
pub fn Lap.cut_from(self, path: [Point]) -> List<Point> {
  var points: List<Point> = [point_at(@from, path)]
  for i, point in path {
    if @from < F64(i) < @to { points.push(point) }
  }

  points + [point_at(@to, path), point_at(@from, path)]
}

// How far round its middle the path has gone at each point, in the direction that it mostly goes.
fn angles_swept(path: [Point]) -> List<F64> {
  center = center_of(path)
  var swept: List<F64> = [0.0]
  for i in 1..path.size {
    swept.push(swept[i - 1] + turn_between(center.heading(path[i - 1]), center.heading(path[i])))
  }

  if swept[swept.size - 1] < 0.0 { swept.map(angle => -angle) } else { swept }
}

fn lap_from(angle: F64, swept: [F64]) -> Lap {
  Lap { from: steps_short_of(angle, swept), to: steps_short_of(angle + tau, swept) }
}

// Counting them gives the same place from either end, even if the chalk doubled back.
fn steps_short_of(angle: F64, swept: [F64]) -> F64 {
  var steps = 0.0
  for i in 1..swept.size {
    (low, high) = (min(swept[i - 1], swept[i]), max(swept[i - 1], swept[i]))
    if angle >= high { steps += 1.0 } else if angle > low { steps += (angle - low) / (high - low) }
  }

  steps
}

fn point_at(steps: F64, path: [Point]) -> Point {
  whole = steps.to_int_clamped(0, path.size - 2)
  path[whole].toward(path[whole + 1], steps - F64(whole))
}
