// Works out whether two shapes touch, cross or sit one inside the other.
import ./geometry { Point, area_of, crossings, width_of }
import ./shape { Shape }

// How one shape stands to another.
pub type Relation =
  | apart
  | touches
  | crosses
  | inside
  | touches_inside
  | encloses
  | touches_enclosed

pub fn Relation.is_touch(self) -> Bool { self is :touches | :touches_inside | :touches_enclosed }

// The same fact, from the other shape's side.
pub table converse(relation: Relation) -> Relation {
  :apart            => :apart
  :touches          => :touches
  :crosses          => :crosses
  :inside           => :encloses
  :encloses         => :inside
  :touches_inside   => :touches_enclosed
  :touches_enclosed => :touches_inside
}

// The measurements of two shapes that decide their relation.
pub type Meeting {
  // Where they meet, or else the points of the first and the second that come nearest.
  pub readonly contacts: List<Point>,
  pub readonly nearest: (Point, Point),
  // How far they go on past each other.
  overshoot: F64,
  // The relation that they'd have if they didn't meet.
  nesting: Relation,
  // A gap or an overshoot smaller than this is only an unsteady hand.
  pub readonly slack: F64,
}

pub fn Meeting.new(first: Shape, second: Shape) -> Meeting {
  (there, back) = (walk(first, second), walk(second, first))
  nearest = if there.contacts.first() is some(contact) {
    (contact, contact)
  } else if there.gap <= back.gap {
    (there.nearest, there.nearest.nearest_on(second.outline))
  } else {
    (back.nearest.nearest_on(first.outline), back.nearest)
  }

  (overshoot, nesting) = if could_enclose(second, first) {
    (there.overshoot(), if there.is_mostly_beyond() { Relation.inside } else { Relation.apart })
  } else if first.kind == :ring {
    (back.overshoot(), if back.is_mostly_beyond() { Relation.encloses } else { Relation.apart })
  } else {
    // If each one's tip pokes through the other, both are divided, but neither goes far past.
    reach =
      there.contacts.map(at => min(shorter_arm(first, at), shorter_arm(second, at))).max() else 0.0
    (min(min(there.overshoot(), back.overshoot()), reach), Relation.apart)
  }

  Meeting {
    contacts: there.contacts,
    nearest,
    overshoot,
    nesting,
    slack: slack_between(first, second),
  }
}

pub fn Meeting.relation(self) -> Relation { @relation_given(@slack) }

// Whether an examiner who allowed almost no slack would agree with one who allowed this much more.
pub fn Meeting.is_clear_by(self, margin: F64) -> Bool {
  @relation_given(3.0) == @relation_given(@slack + margin)
}

pub fn Meeting.relation_given(self, slack: F64) -> Relation {
  if @overshoot > slack { return :crosses }
  if @nearest.0.distance(@nearest.1) > slack { return @nesting }
  match @nesting {
    :inside => :touches_inside
    :encloses => :touches_enclosed
    else => :touches
  }
}

pub fn Meeting.place(self) -> Point { @nearest.0.toward(@nearest.1, 0.5) }

// The slack grows with both shapes, but never so far that it would swallow the smaller one.
fn slack_between(first: Shape, second: Shape) -> F64 {
  (one, other) = (width_of(first.outline), width_of(second.outline))
  min((one * other).sqrt() * 0.1, min(one, other) * 0.23)
}

// How far a line gets from a point on it, on the side where that's less.
fn shorter_arm(line: Shape, from: Point) -> F64 {
  distances = line.outline.map(point => point.distance(from))
  nearest = distances.find_min_by(distance => distance) else panic("an outline is never empty")
  min(distances[..=nearest].max() else 0.0, distances[nearest..].max() else 0.0)
}

fn could_enclose(outer: Shape, inner: Shape) -> Bool {
  outer.kind == :ring and (inner.kind != :ring or area_of(outer.outline) > area_of(inner.outline))
}

// What's found by following one shape's outline, and watching another.
data Walk {
  contacts: List<Point> = [],
  nearest: Point,
  gap: F64 = F64.infinity(),
  // The farthest that it gets on each side of the other shape. Beyond a ring is inside it.
  before: F64 = 0.0,
  beyond: F64 = 0.0,
}

fn Walk.overshoot(self) -> F64 { min(@before, @beyond) }
fn Walk.is_mostly_beyond(self) -> Bool { @beyond > @before }

fn walk(along: Shape, past: Shape) -> Walk {
  start = along.outline[0]
  var seen = Walk { nearest: start }, is_beyond = false
  for i, point in along.outline {
    passed = if i == 0 {
      List<Point>()
    } else {
      crossings(along.outline[i - 1], point, past.outline)
    }

    is_beyond = if past.kind == :ring {
      is_within(point, past)
    } else {
      is_beyond != (passed.size % 2 == 1)
    }

    seen.contacts.append(passed)

    distance = point.distance_from(past.outline)
    if distance < seen.gap { (seen.nearest, seen.gap) = (point, distance) }
    if is_beyond {
      seen.beyond = max(seen.beyond, distance)
    } else {
      seen.before = max(seen.before, distance)
    }
  }

  seen
}

fn is_within(point: Point, ring: Shape) -> Bool {
  off_the_slate = Point(-10_000.0, point.y)
  crossings(point, off_the_slate, ring.outline).size % 2 == 1
}
