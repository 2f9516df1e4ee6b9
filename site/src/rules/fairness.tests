// The proof stops at copies that land exactly on the grid. These tests go on from there, with
// copies that are loose enough to have gaps and overshoots at the very edge of their allowance.
import math { tau }
import random { Rng }
import ./diagram { invent }
import ./drawing { Drawing }
import ./geometry { center_of, path_of, width_of }
import ./hands { bar, careless_ring, shaky, shrunk }
import ./paper { Candidate, Paper }
import ./stencil { stroke_along }

const copies_per_paper = 40

// Each shape is shaky, and out in place, angle and size. Together they fill the slate.
fn loose_copy(original: Drawing, seed: Int) -> Drawing {
  var rng = random.new(seed)
  strokes = original.shapes.map(shape => {
    stroke = if shape.kind == :ring {
      careless_ring(center_of(shape.outline), width_of(shape.outline) / 2.0, edit rng)
    } else {
      stroke_along(shape.outline)
    }

    nudged(shaky(stroke, edit rng), edit rng)
  })

  Drawing(traces_of(strokes).map(trace => trace.placed))
}

fn nudged(stroke: Stroke, edit rng: Rng) -> Stroke {
  center = center_of(path_of(stroke))
  moved = center.step(rng.float() * tau, rng.float() * 50.0)
  (turn, scale) = ((rng.float() - 0.5) * 0.4, 0.85 + rng.float() * 0.3)
  stroke_along(
    path_of(stroke)
      .map(point => moved.step(center.heading(point) + turn, center.distance(point) * scale))
  )
}

// Returns how many relations differ. Each would be as it was if its allowance were changed by
// `margin` steps of the grid.
fn count_changes_at_edge(before: Drawing, after: Drawing, margin: F64) -> Int {
  var changes = 0
  for later in 0..before.strokes.size {
    expect after.kind(after.shape_from(later)) == before.kind(before.shape_from(later))
    for earlier in 0..later {
      was = before.figure.relation(before.shape_from(later), before.shape_from(earlier))
      (first, second) = (after.shape_from(later), after.shape_from(earlier))
      if after.figure.relation(first, second) == was { continue }
      meeting = after.meeting(first, second)
      expect [-margin, margin].any(extra => meeting.relation_given(meeting.slack + extra) == was)
      changes += 1
    }
  }

  changes
}

fn expect_same_result(original: Drawing, before: Drawing, after: Drawing) {
  (first, second) = (mark(original.figure, before.figure), mark(original.figure, after.figure))
  expect (first.marks(), first.grade()) == (second.marks(), second.grade())
}

test "shrinking a loose copy changes its marks only within two grid steps of an allowance's edge" {
  set_time_limit(2m)
  paper = each(Paper.all)
  for candidate in 0..copies_per_paper {
    original = Drawing(invent(paper, candidate))
    large = loose_copy(original, candidate)
    for scale in [0.3, 0.57, 0.93] {
      small = Drawing(large.strokes.map(stroke => shrunk(stroke, scale)))
      if count_changes_at_edge(large, small, 2.0) == 0 {
        expect_same_result(original, large, small)
      }
    }
  }
}

test "drawing a loose copy's strokes from their other ends changes nothing" {
  set_time_limit(2m)
  paper = each(Paper.all)
  for candidate in 0..copies_per_paper {
    original = Drawing(invent(paper, candidate))
    forward = loose_copy(original, candidate)
    backward = Drawing(forward.strokes.map(stroke => stroke_along(path_of(stroke).reversed())))
    expect count_changes_at_edge(forward, backward, 0.0) == 0
    expect_same_result(original, forward, backward)
  }
}

test "rounding can tip a gap that's at the very edge of its allowance, and no other" {
  // The allowance for these bars is 63.2. A gap of 64 shrinks to 19, which is enlarged to 63.
  tipped = List.filled_by(120, gap => F64(gap)).filter(gap => {
    strokes: List<Stroke> = [bar(0, 0, 1000, 0), bar(500, gap, 500, gap + 400.0)]
    small = strokes.map(stroke => shrunk(stroke, 0.3))
    Drawing(strokes).figure.relation(0, 1) != Drawing(small).figure.relation(0, 1)
  })

  expect tipped == [64.0]
}
