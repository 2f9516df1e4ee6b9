import math { tau }
import random
import ./hands { bar, careless_ring, hook, ring, shaky, shrunk, through }
import ./sketch { Sketch }
import ./stencil { arc, stroke_along }

const middle = Point(500.0, 500.0)

fn shape_of(stroke: Stroke) -> Shape { recognize(Sketch([stroke]).traces[0]) }
fn kind_of(stroke: Stroke) -> Kind { shape_of(stroke).kind }
fn laps(count: F64) -> Stroke { stroke_along(arc(middle, 200.0, 1.0, count * tau)) }

test "a shaky hand is understood, whichever way it points" (seed: u16) {
  var rng = random.new(seed)
  end = middle.step(rng.float() * tau, 150.0 + rng.float() * 250.0)
  expect kind_of(shaky(ring(500, 500, 30.0 + rng.float() * 400.0), edit rng)) == :ring
  expect kind_of(shaky(bar(500, 500, end.x, end.y), edit rng)) == :bar
  expect kind_of(shaky(hook(500, 500, end.x, end.y), edit rng)) == :hook
}

test "a ring may be left a little open, or go round again" {
  expect kind_of(laps(each(0.9, 1.0, 1.2, 2.0, -0.9, -1.3))) == :ring
}

test "a ring that went round twice has an outline that goes round once" {
  expect length_of(shape_of(laps(2.0)).outline).is_near(3141.0, 60.0)
}

test "a ring that overlaps itself keeps its outline when it's shrunk, or drawn from its other end" {
  for seed in 0..300 {
    var rng = random.new(seed)
    stroke = shaky(careless_ring(middle, 430.0, edit rng), edit rng)
    outline = shape_of(stroke).outline
    expect shape_of(stroke.reversed()).outline.all(point => point.distance_from(outline) < 0.001)
    expect shape_of(shrunk(stroke, 0.3)).outline.all(point => point.distance_from(outline) < 0.05)
  }
}

test "a flick at either end of a ring isn't part of its outline" {
  circle = arc(middle, 200.0, 0.0, 1.1 * tau)
  stroke = stroke_along(circle + [middle.step(0.15 * tau, 260.0)])
  shape = shape_of(each(stroke, stroke.reversed()))
  expect shape.kind == :ring
  expect shape.outline.all(point => point.distance(Point(487.0, 487.0)).is_near(487.0, 15.0))
}

test "anything that encloses is a ring, however it's shaped" {
  expect kind_of(through([(0, 0), (300, 0), (300, 300), (0, 300), (0, 10)])) == :ring
  expect kind_of(through([(0, 300), (150, 0), (300, 300), (0, 300)])) == :ring
  expect kind_of(through([(0, 0), (400, 0), (400, 130), (0, 130), (0, 0)])) == :ring
}

test "a bar may sag, end in a flick, or be gone over" {
  expect kind_of(laps(0.2)) == :bar
  expect kind_of(through([(0, 100), (400, 100), (392, 85)])) == :bar
  expect kind_of(through([(0, 100), (400, 100), (10, 108), (390, 95)])) == :bar
}

test "a C, a U, an L, a square J and a question mark are hooks" {
  expect kind_of(laps(each(0.5, 0.75))) == :hook
  expect kind_of(through([(0, 0), (0, 300), (50, 340), (100, 300), (100, 0)])) == :hook
  expect kind_of(through([(0, 0), (0, 300), (120, 300)])) == :hook
  expect kind_of(through([(80, 0), (80, 400), (20, 400), (20, 350)])) == :hook
  expect kind_of(through([(100, 400), (100, 200), (170, 150), (180, 70), (100, 10), (20, 80)]))
    == :hook
}

test "a zigzag, a figure of eight, a spiral and a dot are smudges" {
  expect kind_of(through([(0, 0), (80, 200), (160, 0), (240, 200), (320, 0), (400, 200)]))
    == :smudge
  expect kind_of(through([(0, 0), (200, 300), (0, 300), (200, 0), (0, 0)])) == :smudge
  expect kind_of(stroke_along(List.filled_by(90, i => middle.step(F64(i) * 0.2, F64(i) * 4.0))))
    == :smudge
  expect kind_of(through([(5, 5)])) == :smudge
}
