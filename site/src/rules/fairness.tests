// The proof is about copies that land exactly on the grid. These tests show that a mouse's do, and
// go on to others that are loose enough to have gaps and overshoots at the edge of their allowance.
import math { tau }
import random { Rng }
import ./diagram { invent }
import ./drawing { Drawing }
import ./geometry { Point, center_of, path_of, spot_at_pixel, width_of }
import ./hands { bar, careless_ring, shaky, shrunk }
import ./paper { Candidate, Paper }
import ./stencil { stroke_along }

const copies_per_paper = 40

// Each shape is shaky, and out in place, angle and size. Together they fill the slate.
fn loose_copy(original: Drawing, seed: Int) -> Drawing {
  var rng = random.new(seed)
  strokes = original.shapes.map(shape => {
    stroke = if shape.kind == :ring {
      careless_ring(center_of(shape.outline), width_of(shape.outline) / 2.0, edit rng)
    } else {
      stroke_along(shape.outline)
    }

    nudged(shaky(stroke, edit rng), edit rng)
  })

  Drawing(traces_of(strokes).map(trace => trace.placed))
}

fn nudged(stroke: Stroke, edit rng: Rng) -> Stroke {
  center = center_of(path_of(stroke))
  moved = center.step(rng.float() * tau, rng.float() * 50.0)
  (turn, scale) = ((rng.float() - 0.5) * 0.4, 0.85 + rng.float() * 0.3)
  stroke_along(
    path_of(stroke)
      .map(point => moved.step(center.heading(point) + turn, center.distance(point) * scale))
  )
}

fn expect_same_result(original: Drawing, before: Drawing, after: Drawing) {
  for later in 0..before.strokes.size {
    expect after.kind(after.shape_from(later)) == before.kind(before.shape_from(later))
    for earlier in 0..later {
      expect after.figure.relation(after.shape_from(later), after.shape_from(earlier))
        == before.figure.relation(before.shape_from(later), before.shape_from(earlier))
    }
  }

  (first, second) = (mark(original.figure, before.figure), mark(original.figure, after.figure))
  expect (first.marks(), first.grade()) == (second.marks(), second.grade())
}

fn whole_pixel(edit rng: Rng) -> Point { Point(F64(rng.below(60)), F64(rng.below(60))) }

// A slate's width and its corner needn't be whole pixels, and a browser lays them out in 64ths.
fn fraction(edit rng: Rng) -> F64 { F64(rng.below(64)) / 64.0 }

fn sketch_by_mouse(paths: [List<Point>], times: F64, edit rng: Rng) -> Sketch {
  width = 300.0 + F64(rng.below(520)) + fraction(edit rng)
  start = whole_pixel(edit rng).plus(Point(fraction(edit rng), fraction(edit rng)))
  Sketch(paths.map(path => path.map(pixel => spot_at_pixel(pixel.times(times).plus(start), width))))
}

test "a mouse's drawing is the very same to the examiner at any place and size, on any screen" (
  seed: u16,
) {
  var rng = random.new(seed)
  paths = List.filled_by(4, _ => List.filled_by(5, _ => whole_pixel(edit rng)))
  expect sketch_by_mouse(paths, each(1.0, 2.0, 3.0), edit rng).traces
    == sketch_by_mouse(paths, 1.0, edit rng).traces
}

test "the chalk is within half a pixel of the pointer, even in the far corner" {
  width = each(300.0, 510.875, 799.7, 820.0)
  far = Point(width - 1.0, width - 1.0)
  chalk = Point.at(spot_at_pixel(far, width)).times(width / 1000.0)
  expect chalk.x.is_near(far.x, 0.5) and chalk.y.is_near(far.y, 0.5)
}

test "shrinking and moving a loose copy changes nothing" {
  set_time_limit(2m)
  paper = each(Paper.all)
  for candidate in 0..copies_per_paper {
    original = Drawing(invent(paper, candidate))
    large = loose_copy(original, candidate)
    for scale in [0.3, 0.57, 0.93] {
      small = large.strokes.map(stroke => {
        stroke_along(path_of(stroke).map(point => point.times(scale).plus(Point(31.4159, 27.1828))))
      })

      expect_same_result(original, large, Drawing(small))
    }
  }
}

test "drawing a loose copy's strokes from their other ends changes nothing" {
  set_time_limit(2m)
  paper = each(Paper.all)
  for candidate in 0..copies_per_paper {
    original = Drawing(invent(paper, candidate))
    forward = loose_copy(original, candidate)
    backward = Drawing(forward.strokes.map(stroke => stroke_along(path_of(stroke).reversed())))
    expect_same_result(original, forward, backward)
  }
}

test "shrinking doesn't tip a gap that's near the edge of its allowance" {
  // The allowance for these bars is 63.2.
  tipped = List.filled_by(120, gap => F64(gap)).filter(gap => {
    strokes: List<Stroke> = [bar(0, 0, 1000, 0), bar(500, gap, 500, gap + 400.0)]
    small = strokes.map(stroke => shrunk(stroke, 0.3))
    Drawing(strokes).figure.relation(0, 1) != Drawing(small).figure.relation(0, 1)
  })

  expect tipped == []
}
