// Puts what the examiner sees into words.
import ./drawing { Drawing }
import ./relation { Relation }
import ./shape { Kind }

// How one stroke was understood.
pub data Reading { shape: Int, kind: Kind, name: Text, links: Text }

// One reading for each stroke, in the order that they were drawn.
pub fn readings_of(drawing: Drawing) -> List<Reading> {
  in_order = drawing.sources.sorted_indexes((a, b) => a < b)
  in_order.map(shape => Reading {
    shape,
    kind: drawing.kind(shape),
    name: name_of(drawing, shape),
    links: links_of(drawing, shape, in_order),
  })
}

// A name such as "ring A". The letters only help the player, and are never seen by the examiner.
pub fn name_of(drawing: Drawing, shape: Int) -> Text {
  "{drawing.kind(shape).name} {Char(u8('A' + drawing.sources[shape]))}"
}

fn links_of(drawing: Drawing, shape: Int, others: [Int]) -> Text {
  if drawing.kind(shape) == :smudge { return "isn’t a ring, a bar or a hook" }
  linked = others.filter(
    other => drawing.figure.are_linked(shape, other) and drawing.kind(other) != :smudge
  )
  if linked.is_empty() { return "stands alone" }
  linked
    .map(other => fact(drawing.figure.relation(shape, other), name_of(drawing, other)))
    .join(", ")
}

fn fact(relation: Relation, other: Str) -> Text {
  match relation {
    :apart => "is clear of {other}"
    :touches => "touches {other}"
    :crosses => "crosses {other}"
    :inside => "floats inside {other}"
    :touches_inside => "touches {other} from inside"
    :encloses => "encloses {other}"
    :touches_enclosed => "encloses and touches {other}"
  }
}

pub fn capitalized(words: Str) -> Text { words.first_bytes(1).upper_ascii() + words[1..] }
