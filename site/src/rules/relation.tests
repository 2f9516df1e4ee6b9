import math { tau }
import random { Rng }
import ./figure { Figure }
import ./hands { bar, hook, ring, through }
import ./shape { recognize }
import ./sketch { Sketch, traces_of }
import ./stencil { stroke_along }
import ./stroke { Stroke }

// Also checks that the answer is the same from the other side.
fn relate(first: Stroke, second: Stroke) -> Relation {
  shapes = traces_of([first, second]).map(recognize)
  relation = Meeting(shapes[0], shapes[1]).relation()
  expect Meeting(shapes[1], shapes[0]).relation() == converse(relation)
  relation
}

fn between(low: F64, high: F64, edit rng: Rng) -> F64 { low + rng.float() * (high - low) }

fn line(length: F64) -> List<Point> { [Point(-length / 2.0, 0), Point(length / 2.0, 0)] }

// A bar that may be gone over, or a hook of any width. It runs along the x axis, about the origin.
fn any_line(length: F64, edit rng: Rng) -> List<Point> {
  half = length / 2.0
  if rng.chance(0.5) {
    return List.filled_by(
      2 + rng.below(4),
      i => Point(if i % 2 == 0 { -half } else { half }, F64(i)),
    )
  }

  (width, tip) = (length * between(0.12, 0.3, edit rng), -half * between(0.0, 1.0, edit rng))
  crook = Point(half + width * 0.4, width / 2.0)
  [Point(-half, 0), Point(half, 0), crook, Point(half, width), Point(tip, width)]
}

fn oval(length: F64, breadth: F64) -> List<Point> {
  List.filled_by(61, i => {
    angle = F64(i) * tau / 60.0
    Point(angle.cos() * length / 2.0, angle.sin() * breadth / 2.0)
  })
}

// Slides a path along the x axis, and turns it about the middle of the slate.
fn laid(path: [Point], degrees: F64, slide: F64 = 0.0) -> Stroke {
  turn = degrees.to_radians()
  stroke_along(
    path.map(point => Point(500, 500).step(turn, point.x + slide).step(turn + tau / 4.0, point.y))
  )
}

test "any two lines that go through each other's middles cross" (seed: u16) {
  var rng = random.new(seed)
  (one, other) = (between(400, 700, edit rng), between(400, 700, edit rng))
  turn = between(0, 360, edit rng)
  first = laid(any_line(one, edit rng), turn)
  expect relate(first, laid(any_line(other, edit rng), turn + between(30, 150, edit rng)))
    == :crosses
  expect relate(laid(line(one), turn), laid(line(other), turn + between(3, 30, edit rng)))
    == :crosses
}

test "any line that goes through the middle of any ring, and out again, crosses it" (seed: u16) {
  var rng = random.new(seed)
  length = 15.0 * between(1, 4.5, edit rng).pow(2.0)
  loop_path = oval(length, length * between(0.2, 1.0, edit rng))
  host = laid(loop_path, between(0, 360, edit rng))
  expect relate(laid(any_line(700, edit rng), between(0, 360, edit rng)), host) == :crosses
}

test "any line that ends near the middle of another only touches it" (seed: u16) {
  var rng = random.new(seed)
  turn = between(0, 360, edit rng)

  // The stem comes from the side that has no crook, and ends well within the allowance.
  stem = any_line(350, edit rng)
  slide = 175.0 + between(-20, 20, edit rng)
  host = laid(any_line(between(500, 700, edit rng), edit rng), turn)
  expect relate(laid(stem, turn - between(80, 100, edit rng), slide: slide), host) == :touches
}

test "a bar that falls just short of another, or just overshoots it, touches it" {
  level = bar(100, 500, 900, 500)
  expect relate(bar(500, 100, 500, 400), level) == :apart
  expect relate(bar(500, 100, 500, each(475.0, 500.0, 525.0)), level) == :touches
  expect relate(bar(500, 100, 500, 600), level) == :crosses
}

test "bars that meet at a corner or end to end touch" {
  expect relate(bar(100, 500, 510, 500), bar(500, 490, 500, 900)) == :touches
  expect relate(bar(100, 500, 500, 500), bar(500, 500, 900, 500)) == :touches
}

test "bars that lie far apart on one diagonal don't touch" {
  start = F64(each(0..40))
  expect relate(bar(start, 951.0 - start, 447, 504), bar(763, 188, 590, 361)) == :apart
}

test "a bar and a ring" {
  circle = ring(500, 500, 300)
  expect relate(bar(400, 500, 600, 500), circle) == :inside
  expect relate(bar(500, 500, each(785.0, 800.0, 815.0), 500), circle) == :touches_inside
  expect relate(bar(200, 500, 800, 500), circle) == :touches_inside
  expect relate(bar(500, 500, 900, 500), circle) == :crosses
  expect relate(bar(100, 500, 900, 500), circle) == :crosses
  expect relate(bar(790, 500, 1000, 500), circle) == :touches
  expect relate(bar(300, 210, 700, 210), circle) == :touches
  expect relate(bar(300, 100, 700, 100), circle) == :apart
}

test "a small ring that slides out of a large one" {
  large = ring(350, 500, 300)
  expect [350.0, 550.0, 650.0, 750.0, 890.0].map(x => relate(ring(x, 500, 100), large))
    == [:inside, :touches_inside, :crosses, :touches, :apart]
  expect relate(large, ring(350, 500, 100)) == :encloses
  expect relate(large, ring(550, 500, 100)) == :touches_enclosed
}

test "a hook whose crook only grazes a bar touches it" {
  crook = hook(500, 800, 500, 400)
  expect relate(crook, bar(300, 362, 800, 362)) == :touches
  expect relate(crook, bar(300, 600, 800, 600)) == :crosses
}

test "two shapes that each just overshoot the other touch, unless they also cross" {
  // The hook's tip comes down on the bar, and the bar's end runs into the hook's shank.
  crook = through([(200, 900), (200, 200), (500, 200), (500, each(495.0, 505.0))])
  expect relate(bar(each(205.0, 195.0), 500, 900, 500), crook) == :touches
  expect relate(bar(50, 500, 900, 500), crook) == :crosses
}

test "a bar crosses what it goes right through, however thin that is" {
  thin = each(
    through([(500, 100), (500, 900), (508, 105)]),
    through([(450, 200), (450, 700), (500, 740), (550, 700), (550, 200)]),
    through([(450, 200), (450, 800), (560, 800), (560, 200), (450, 200)]),
    ring(512, 500, 18),
  )
  expect relate(bar(0, 500, 1000, 500), thin) == :crosses
}

test "two bars that make a narrow X cross" {
  expect relate(bar(100, 430, 900, 570), bar(100, 500, 900, 500)) == :crosses
}

test "only a ring can enclose" {
  expect relate(ring(548, 400, 15), hook(500, 800, 500, 400)) == :apart
}

test "a figure gives each relation from either side, and counts its links" {
  figure = Figure(Sketch([bar(0, 500, 300, 500), bar(450, 500, 600, 500), ring(500, 500, 300)]))
  expect figure.shapes.map(shape => shape.kind) == [:bar, :bar, :ring]
  expect figure.relation(1, 2) == :inside and figure.relation(2, 1) == :encloses
  expect figure.relation(0, 2) == :crosses and figure.relation(0, 1) == :apart
  expect figure.link_count() == 2
}
