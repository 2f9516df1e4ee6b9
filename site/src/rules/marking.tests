import math { tau }
import random { Rng }
import ./diagram { invent }
import ./geometry { Point, path_of }
import ./hands { bar, hook, ring, shaky, star }
import ./mistake { Pair }
import ./paper { Candidate, Paper }
import ./sketch { Sketch }
import ./stencil { stroke_along }
import ./stroke { Stroke }

// In a sketch these are shapes 0, 1 and 2. The bar crosses the ring, and the hook is inside it.
const spoke = bar(50, 500, 350, 500)
const crook = hook(500, 650, 500, 420)
const circle = ring(500, 500, 300)

fn figure(strokes: [Stroke]) -> Figure { Figure(Sketch(strokes)) }

fn marking_of(strokes: [Stroke]) -> Marking {
  mark(figure([spoke, crook, circle]), figure(strokes))
}

fn redrawn(strokes: [Stroke], move: fn(Point) -> Point) -> List<Stroke> {
  strokes.map(stroke => stroke_along(path_of(stroke).map(point => move(point))))
}

fn any_shape(edit rng: Rng) -> Stroke {
  start = Point(300.0 + rng.float() * 400.0, 300.0 + rng.float() * 400.0)
  end = start.step(rng.float() * tau, 100.0 + rng.float() * 200.0)
  match rng.below(3) {
    0 => ring(start.x, start.y, start.distance(end))
    1 => bar(start.x, start.y, end.x, end.y)
    else => hook(start.x, start.y, end.x, end.y)
  }
}

// The slow model, which marks every matching there is.
fn fewest_lost(original: Figure, drawn: Figure, matching: Matching) -> Int {
  if matching.partners.size == original.shapes.size {
    return mark_as_matched(original, drawn, matching).costs.sum()
  }

  var partners: List<Int?> = [none]
  for i, shape in drawn.shapes {
    if shape.kind != :smudge { partners.push(i) }
  }

  longer = partners.filter_map(partner => matching.followed_by(partner))
  longer.map(next => fewest_lost(original, drawn, next)).min() else panic("none is always a choice")
}

// A second model, for papers with too many matchings to mark them all. It counts for itself, and
// gives up on a matching only when the shapes that it has settled have used up the allowance.
fn can_lose_at_most(allowance: Int, original: Figure, drawn: Figure, partners: List<Int?>) -> Bool {
  shape = partners.size
  unmatched = drawn.shapes.size - partners.count(partner => partner is not none)
  sure_strays = max(unmatched - (original.shapes.size - shape), 0)
  if sure_strays > allowance { return false }
  if shape == original.shapes.size { return true }

  for partner, found in drawn.shapes {
    if found.kind == :smudge or partners.has(partner) { continue }
    var lost = Int(found.kind != original.shapes[shape].kind)
    for earlier, other in partners {
      relation = other.map(it => drawn.relation(partner, it)) else :apart
      lost += Int(relation != original.relation(shape, earlier))
    }

    if can_lose_at_most(allowance - lost, original, drawn, partners + [partner]) { return true }
  }

  links = List.filled_by(shape, earlier => Int(original.are_linked(shape, earlier))).sum()
  can_lose_at_most(allowance - 1 - links, original, drawn, partners + [none])
}

// A copy with a few shapes changed, left out or added, which puts it near the pass mark.
fn botched(diagram: [Stroke], edit rng: Rng) -> List<Stroke> {
  // Turning it over stops the search from finding the best matching by nearness alone.
  var strokes = redrawn(diagram, point => Point(1000.0 - point.x, 1000.0 - point.y))
  for _ in 0..rng.below(3) { strokes.remove(rng.below(strokes.size)) }
  for _ in 0..rng.below(3) { strokes.push(any_shape(edit rng)) }
  strokes
}

fn marked_in_haste(original: Figure, drawn: Figure, spare: Int) -> Marking {
  mark_as_matched(original, drawn, best_matching(original, drawn, spare, patience: 0))
}

test "a true copy gets a mark for each shape and link" {
  marking = marking_of([circle, spoke, crook])
  expect (marking.marks(), marking.out_of, marking.grade()) == (5, 5, :distinction)
}

test "a bar that stops at the ring loses one mark, and just passes" {
  marking = marking_of([bar(50, 500, 200, 500), crook, circle])
  expect marking.mistakes == [
    :wrong_relation(
      Pair { original: 2, drawn: 2 },
      Pair { original: 0, drawn: 0 },
      :crosses,
      :touches,
    ),
  ]
  expect (marking.marks(), marking.pass_mark(), marking.grade()) == (4, 4, :pass)
}

test "a wrong kind and a stray lose a mark each, which is too many" {
  marking = marking_of([spoke, bar(500, 650, 500, 420), circle, ring(900, 100, 50)])
  expect marking.mistakes == [:wrong_kind(Pair { original: 1, drawn: 1 }), :stray(3)]
  expect (marking.marks(), marking.grade()) == (3, :resit)
}

test "a missing shape is one mistake, which loses its links too" {
  marking = marking_of([spoke, crook])
  expect marking.mistakes == [:missing(2)] and marking.costs == [3]
  expect marking_of([]).costs == [2, 2, 1]
}

test "marks stop at zero" {
  expect marking_of(List.filled_by(9, i => bar(0, F64(i) * 100.0, 500, F64(i) * 100.0))).marks()
    == 0
}

test "a copy of any diagram is flawless, even if it's turned or mirrored" (
  paper: Paper,
  candidate: Candidate,
) {
  diagram = invent(paper, candidate)
  middle = Point(500.0, 500.0)
  turned = redrawn(
    diagram,
    point => middle.step(middle.heading(point) + 1.0, middle.distance(point) * 0.6),
  )
  mirrored = redrawn(diagram, point => Point(1000.0 - point.x, point.y))
  for drawing in [diagram, turned, mirrored] {
    expect mark(figure(diagram), figure(drawing)).mistakes == []
  }
}

test "a shaky, squashed copy of any diagram is flawless" (paper: Paper, candidate: Candidate) {
  var rng = random.new(candidate)
  diagram = invent(paper, candidate)
  drawing =
    redrawn(diagram.map(stroke => shaky(stroke, edit rng)), point => Point(point.x, point.y * 0.85))
  expect mark(figure(diagram), figure(drawing)).mistakes == []
}

test "no other matching would lose fewer marks" (candidate: Candidate) {
  var rng = random.new(candidate)
  original = figure(invent(:gremlin, candidate))
  drawn = figure(List.filled_by(rng.below(7), _ => any_shape(edit rng)))
  expect mark(original, drawn).costs.sum() == fewest_lost(original, drawn, Matching())
}

test "on any paper, stopping early costs a passing drawing nothing" (
  paper: Paper,
  candidate: Candidate,
) {
  set_time_limit(2m)
  var rng = random.new(candidate)
  diagram = invent(paper, candidate)
  (original, drawn) = (figure(diagram), figure(botched(diagram, edit rng)))
  spare = worth(original) / 4
  for marking in [mark(original, drawn), marked_in_haste(original, drawn, spare)] {
    lost = marking.costs.sum()
    expect can_lose_at_most(lost, original, drawn, [])
    expect not can_lose_at_most(min(lost - 1, spare), original, drawn, [])
  }
}

test "a drawing that only just passes does so, though the first matching found would fail" {
  (paper, candidate) = each(
    (Paper.imp, 26),
    (Paper.gremlin, 4),
    (Paper.fiend, 4),
    (Paper.horror, 4),
    (Paper.duke, 7),
    (Paper.archdemon, 7),
  )
  var rng = random.new(candidate)
  diagram = invent(paper, candidate)
  (original, drawn) = (figure(diagram), figure(botched(diagram, edit rng)))
  expect marked_in_haste(original, drawn, 0).grade() == :resit

  marking = marked_in_haste(original, drawn, worth(original) / 4)
  expect marking.marks() == marking.pass_mark() and mark(original, drawn).grade() == :pass
}

test "a slate full of bars that all cross is marked without trying every matching" {
  expect mark(figure(invent(:archdemon, each(0..5))), figure(star)).grade() == :resit
}

test "on the hardest paper, leaving out one shape or adding strays is marked as just that" (
  candidate: Candidate,
) {
  set_time_limit(2m)
  var rng = random.new(candidate), strokes = invent(:archdemon, candidate)
  original = figure(strokes)
  strokes.remove(rng.below(8))
  expect mark(original, figure(strokes)).mistakes is [:missing(_)]

  cluttered = invent(:archdemon, candidate) + List.filled_by(3, _ => any_shape(edit rng))
  expect mark(original, figure(cluttered)).mistakes is [:stray(_), :stray(_), :stray(_)]
}

test "a bar that's left out isn't taken for another bar, with a crossing gone wrong" {
  diagram = invent(:archdemon, 56)
  expect mark(figure(diagram), figure(diagram[..4] + diagram[5..])).mistakes == [:missing(6)]
}

test "on any paper, a turned copy that lacks any one shape has just that mistake" (
  paper: Paper,
  candidate: Candidate,
) {
  set_time_limit(2m)
  diagram = invent(paper, candidate)
  var strokes = redrawn(diagram, point => Point(1000.0 - point.y, point.x))
  strokes.remove(candidate % paper.shape_count)
  expect mark(figure(diagram), figure(strokes)).mistakes is [:missing(_)]
}
