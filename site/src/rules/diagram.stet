// Invents diagrams. Shapes are proposed at random, and one is kept only if there can be no doubt
// about how it's related to each of the others.
import math { pi }
import random { Rng }
import ./geometry { Point, center_of, in_units, length_of, width_of }
import ./paper { Candidate, Paper }
import ./relation { Meeting }
import ./shape { Kind, Shape, outline_steps }
import ./sketch { frame_of }
import ./stencil { Curl, stroke_along }
import ./stroke { Spot, Stroke, slate_size, steps_per_unit }

const middle = Point(500.0, 500.0)

// How much of the slate a finished diagram spans.
const shown_span = 760.0

// How far a copy can be out before a gap or a crossing turns into a touch.
const room_for_error = 36.0

pub fn invent(paper: Paper, candidate: Candidate) -> List<Stroke> {
  var rng = random.stream(candidate, Int(paper))
  loop {
    if try_layout(paper.shape_count, edit rng) is some(shapes) { return centered(shapes) }
  }
}

// Whether two diagrams show the same shapes in the same places. Their shapes come from stencils, so
// the same shape has the same spots, though not always in the same order.
pub fn is_same_picture(first: [Stroke], second: [Stroke]) -> Bool {
  covers(first, second) and covers(second, first)
}

fn covers(upper: [Stroke], lower: [Stroke]) -> Bool {
  lower.all(hidden => upper.any(stroke => hidden.all(spot => passes_through(stroke, spot))))
}

// This allows a unit each way, which is less than a pixel on the largest slate.
fn passes_through(stroke: [Spot], spot: Spot) -> Bool {
  stroke.any(near => max((near.x - spot.x).abs(), (near.y - spot.y).abs()) <= steps_per_unit)
}

// Gives up if the first shapes have left no room for the rest.
fn try_layout(count: Int, edit rng: Rng) -> List<Shape>? {
  var kinds: List<Kind> = [:bar, :hook, :ring, :ring, :bar, :hook, :ring]
  rng.shuffle(edit kinds[..3])
  rng.shuffle(edit kinds[3..])

  var shapes: List<Shape> = [stencil.ring(middle, pick([240.0, 270.0, 300.0], edit rng))]
  for kind in kinds[..count - 1] { shapes.push(try find_room(kind, shapes, edit rng)) }
  shapes
}

fn find_room(kind: Kind, shapes: [Shape], edit rng: Rng) -> Shape? {
  for _ in 0..80 {
    host = if rng.chance(0.3) { shapes[0] } else { shapes[rng.below(shapes.size)] }
    shape = if kind == :ring {
      propose_ring(host, edit rng)
    } else {
      propose_line(kind, host, edit rng)
    }

    if fits(shape, shapes) { return shape }
  }

  none
}

fn propose_ring(host: Shape, edit rng: Rng) -> Shape {
  radius = pick([68.0, 85.0, 110.0, 150.0], edit rng)
  if host.kind == :ring and rng.chance(0.2) {
    return stencil.ring(center_of(host.outline[1..]), radius)
  }

  (anchor, heading) = pick_anchor(host, edit rng)
  stencil.ring(anchor.step(heading, pick([0.0, radius, radius, radius + 85.0], edit rng)), radius)
}

fn propose_line(kind: Kind, host: Shape, edit rng: Rng) -> Shape {
  (anchor, heading) = pick_anchor(host, edit rng)
  length = if kind == :hook {
    pick([170.0, 220.0, 300.0], edit rng)
  } else {
    pick([200.0, 300.0, 440.0, 760.0, width_of(host.outline)], edit rng)
  }

  start = anchor.step(heading, pick([0.0, 0.0, -90.0, -length / 2.0, 90.0], edit rng))
  end = start.step(heading, length)
  if kind == :hook {
    stencil.hook(start, end, pick(Curl.all, edit rng))
  } else {
    stencil.bar(start, end)
  }
}

// A point on the host and a heading away from it. Keeping to eighths of a turn makes a diagram look
// designed, and easier to remember.
fn pick_anchor(host: Shape, edit rng: Rng) -> (Point, F64) {
  outline = host.outline
  about_turn = pick([0.0, pi], edit rng)
  if host.kind == :ring {
    anchor = outline[rng.below(8) * outline_steps / 8]
    return (anchor, center_of(outline[1..]).heading(anchor) + about_turn)
  }

  backward = outline[1].heading(outline[0])
  if rng.chance(0.15) { return (outline[0], backward) }
  quarter = rng.below(if host.kind == :bar { 5 } else { 2 })
  (outline[quarter * outline_steps / 4], backward + pi / 2.0 + about_turn)
}

fn fits(shape: Shape, others: [Shape]) -> Bool {
  if not shape.outline.all(is_on_slate) { return false }
  var links = 0, junctions = List<Point>()
  for other in others {
    if disguises(shape, other) or disguises(other, shape) { return false }
    meeting = Meeting(shape, other)
    if not meeting.is_clear_by(room_for_error) { return false }
    if meeting.relation() == :apart { continue }

    // Three lines that meet at one point are hard to tell apart.
    places = meeting.contacts + [meeting.place()]
    if places.any(place => junctions.any(junction => junction.distance(place) < 60.0)) {
      return false
    }

    junctions.append(places)
    links += 1
  }

  1 <= links <= 3
}

fn is_on_slate(point: Point) -> Bool {
  0.0 <= point.x <= F64(slate_size) and 0.0 <= point.y <= F64(slate_size)
}

// Whether a shape would be hard to make out beside the other.
fn disguises(other: Shape, shape: Shape) -> Bool {
  is_near = shape.outline.map(point => point.distance_from(other.outline) < 24.0)
  runs_along = is_near.count(near => near) > outline_steps / 3
  tangles_crook = shape.kind == :hook and is_near[outline_steps * 3 / 5..].has(true)
  runs_along or tangles_crook or look_like_one_line(shape, other) or overlies(shape, other)
}

// Whether more of a line is on top of another than it takes to cross it.
fn overlies(line: Shape, other: Shape) -> Bool {
  if line.kind == :ring or other.kind == :ring { return false }
  points_on_top = line.outline.count(point => point.distance_from(other.outline) < 6.0)
  F64(points_on_top) * length_of(line.outline) / F64(outline_steps) > 40.0
}

fn look_like_one_line(first: Shape, second: Shape) -> Bool {
  first.ends().any(end => second.ends().any(other => end.distance(other) < 60.0))
}

fn centered(shapes: [Shape]) -> List<Stroke> {
  frame = frame_of(shapes.map(shape => stroke_along(shape.outline)))
  center = Point(in_units(frame.left + frame.right), in_units(frame.top + frame.bottom)).times(0.5)
  scale = shown_span / in_units(frame.span())
  shapes.map(
    shape => stroke_along(shape.outline.map(point => point.minus(center).times(scale).plus(middle)))
  )
}

fn pick<T: Copy>(choices: [T], edit rng: Rng) -> T { choices[rng.below(choices.size)] }
