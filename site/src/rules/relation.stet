// Works out whether two shapes touch, cross or sit one inside the other.
import ./geometry {
  Point, area_of, crossings, farthest_apart, girth_of, in_even_steps, length_of, width_of,
}
import ./shape { Shape }

// This bounds the work of following a long scribble past a tiny ring.
const most_steps = 1000

// How one shape stands to another.
pub type Relation =
  | apart
  | touches
  | crosses
  | inside
  | touches_inside
  | encloses
  | touches_enclosed

pub fn Relation.is_touch(self) -> Bool { self is :touches | :touches_inside | :touches_enclosed }

// The same fact, from the other shape's side.
pub table converse(relation: Relation) -> Relation {
  :apart            => :apart
  :touches          => :touches
  :crosses          => :crosses
  :inside           => :encloses
  :encloses         => :inside
  :touches_inside   => :touches_enclosed
  :touches_enclosed => :touches_inside
}

// The measurements of two shapes that decide their relation.
pub type Meeting {
  // Where they meet, or else the points of the first and the second that come nearest.
  pub readonly contacts: List<Point>,
  pub readonly nearest: (Point, Point),
  // How far they go on past each other.
  overshoot: F64,
  // The relation that they'd have if they didn't meet.
  nesting: Relation,
  // A gap or an overshoot smaller than this is only an unsteady hand.
  pub readonly slack: F64,
}

pub fn Meeting.new(first: Shape, second: Shape) -> Meeting {
  (there, back) = (walk(first, second), walk(second, first))
  nearest = if there.contacts.first() is some(contact) {
    (contact, contact)
  } else if there.gap <= back.gap {
    (there.nearest, there.nearest.nearest_on(second.outline))
  } else {
    (back.nearest.nearest_on(first.outline), back.nearest)
  }

  (overshoot, nesting) = if could_enclose(second, first) {
    (there.overshoot(), if there.is_mostly_beyond() { Relation.inside } else { Relation.apart })
  } else if first.kind == :ring {
    (back.overshoot(), if back.is_mostly_beyond() { Relation.encloses } else { Relation.apart })
  } else {
    (overshoot_of_lines(first, second, there.contacts), Relation.apart)
  }

  Meeting {
    contacts: there.contacts,
    nearest,
    overshoot,
    nesting,
    slack: slack_between(first, second),
  }
}

pub fn Meeting.relation(self) -> Relation { @relation_given(@slack) }

// Whether an examiner who allowed almost no slack would agree with one who allowed this much more.
pub fn Meeting.is_clear_by(self, margin: F64) -> Bool {
  @relation_given(3.0) == @relation_given(@slack + margin)
}

fn Meeting.relation_given(self, slack: F64) -> Relation {
  if @overshoot > slack { return :crosses }
  if @nearest.0.distance(@nearest.1) > slack { return @nesting }
  match @nesting {
    :inside => :touches_inside
    :encloses => :touches_enclosed
    else => :touches
  }
}

pub fn Meeting.place(self) -> Point { @nearest.0.toward(@nearest.1, 0.5) }

// The slack grows with both shapes, but never so far that it would swallow either.
fn slack_between(first: Shape, second: Shape) -> F64 {
  (one, other) = (width_of(first.outline), width_of(second.outline))
  min((one * other).sqrt() * 0.1, min(room_in(first), room_in(second)) * 0.23)
}

fn room_in(shape: Shape) -> F64 {
  if shape.kind == :ring { girth_of(shape.outline) } else { width_of(shape.outline) }
}

// A line that doubles back is crossed twice, which can leave the other on the side where it began.
// So each stretch of it is tried by itself.
fn overshoot_of_lines(first: Shape, second: Shape, contacts: [Point]) -> F64 {
  if contacts.is_empty() { return 0.0 }
  var overshoot = lengthwise_overshoot(first, second, contacts)
  for one in stretches_of(first) {
    for other in stretches_of(second) { overshoot = max(overshoot, sideways_overshoot(one, other)) }
  }

  overshoot
}

// The whole line, and the parts that it makes if it's cut at its two extremes.
fn stretches_of(line: Shape) -> List<Shape> {
  (from, to) = farthest_apart(line.outline)
  var stretches: List<Shape> = [line]
  for outline in [line.outline[..=from], line.outline[from..=to], line.outline[to..]] {
    if 1 < outline.size < line.outline.size { stretches.push(Shape { kind: line.kind, outline }) }
  }

  stretches
}

// How far each line gets past the other, measured straight out from it.
fn sideways_overshoot(first: Shape, second: Shape) -> F64 {
  (there, back) = (walk(first, second), walk(second, first))

  // If each one's tip pokes through the other, both are divided, but neither goes far past.
  reach =
    there.contacts.map(at => min(shorter_arm(first, at), shorter_arm(second, at))).max() else 0.0
  min(min(there.overshoot(), back.overshoot()), reach)
}

// Lines that make a narrow X never get far apart, so this measures along them, at half value.
fn lengthwise_overshoot(first: Shape, second: Shape, contacts: [Point]) -> F64 {
  // They haven't changed sides, so one may only have grazed the other.
  if contacts.size % 2 == 0 { return 0.0 }
  tips = tips_of(first) + tips_of(second)
  distances = contacts.flat_map(at => tips.map(tip => at.distance(tip)))
  (distances.min() else panic("there's a contact")) / 2.0
}

// A bar that's gone over may begin and end anywhere along itself.
fn tips_of(line: Shape) -> List<Point> {
  (from, to) = farthest_apart(line.outline)
  line.ends() + [line.outline[from], line.outline[to]]
}

// How far a line gets from a point on it, on the side where that's less.
fn shorter_arm(line: Shape, from: Point) -> F64 {
  distances = line.outline.map(point => point.distance(from))
  nearest = distances.find_min_by(distance => distance) else panic("an outline is never empty")
  min(distances[..=nearest].max() else 0.0, distances[nearest..].max() else 0.0)
}

fn could_enclose(outer: Shape, inner: Shape) -> Bool {
  outer.kind == :ring and (inner.kind != :ring or area_of(outer.outline) > area_of(inner.outline))
}

// What's found by following one shape's outline, and watching another.
data Walk {
  contacts: List<Point> = [],
  nearest: Point,
  gap: F64 = F64.infinity(),
  // The farthest that it gets on each side of the other shape. Beyond a ring is inside it.
  before: F64 = 0.0,
  beyond: F64 = 0.0,
}

fn Walk.overshoot(self) -> F64 { min(@before, @beyond) }
fn Walk.is_mostly_beyond(self) -> Bool { @beyond > @before }

fn walk(along: Shape, past: Shape) -> Walk {
  path = if could_enclose(past, along) {
    in_short_steps(along.outline, past)
  } else {
    along.outline
  }

  var seen = Walk { nearest: path[0] }, is_beyond = false
  for i, point in path {
    passed = if i == 0 { List<Point>() } else { crossings(path[i - 1], point, past.outline) }

    is_beyond = if past.kind == :ring {
      is_within(point, past)
    } else {
      is_beyond != (passed.size % 2 == 1)
    }

    seen.contacts.append(passed)

    distance = point.distance_from(past.outline)
    if distance < seen.gap { (seen.nearest, seen.gap) = (point, distance) }
    if is_beyond {
      seen.beyond = max(seen.beyond, distance)
    } else {
      seen.before = max(seen.before, distance)
    }
  }

  seen
}

// A long stride could step right over the inside of a small ring.
fn in_short_steps(path: [Point], ring: Shape) -> List<Point> {
  steps = (length_of(path) * 7.0 / girth_of(ring.outline)).to_int_clamped(0, most_steps)
  if steps > path.size { in_even_steps(path, steps) } else { path.list() }
}

fn is_within(point: Point, ring: Shape) -> Bool {
  off_the_slate = Point(-10_000.0, point.y)
  crossings(point, off_the_slate, ring.outline).size % 2 == 1
}
