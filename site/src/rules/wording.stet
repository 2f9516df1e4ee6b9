// Puts what the examiner sees into words.
import ./degree { Degree }
import ./drawing { Drawing }
import ./relation { Relation, converse }
import ./shape { Kind, recognize }
import ./sketch { frame_of, trace_of }
import ./verdict { Note }

// How the stroke at one position was understood.
pub data Reading { position: Int, shape: Int, kind: Kind, name: Text, links: Text }

// One reading for each stroke, in the order that they were drawn.
pub fn readings_of(drawing: Drawing) -> List<Reading> {
  claim result.size == drawing.strokes.size
  claim every i, reading in result {
    reading.position == i and drawing.sources.get(reading.shape) == i
  }

  // What the player is told comes from that very stroke, and is what will be marked.
  claim every i, stroke in drawing.strokes {
    result[i].kind == recognize(trace_of(stroke, frame_of(drawing.strokes))).kind
  }

  claim every reading in result {
    reading.kind == drawing.figure.shapes.get(reading.shape)?.kind
  }

  claim every i, reading in result { reading.name == "{reading.kind.name} {letter_at(i)}" }

  in_order = List.filled_by(drawing.strokes.size, position => drawing.shape_from(position))
  in_order.map(shape => Reading {
    position: drawing.sources[shape],
    shape,
    kind: drawing.kind(shape),
    name: name_of(drawing, shape),
    links: links_of(drawing, shape, in_order),
  })
}

// A name such as "ring A". The letters only help the player, and are never seen by the examiner.
pub fn name_of(drawing: Drawing, shape: Int) -> Text {
  "{drawing.kind(shape).name} {letter_at(drawing.sources[shape])}"
}

fn letter_at(position: Int) -> Char { Char(u8('A' + position)) }

pub fn name_of_partner(attempt: Drawing, partner: Int?) -> Text {
  if partner is some(shape) { "your {name_of(attempt, shape)}" } else { "missing" }
}

fn links_of(drawing: Drawing, shape: Int, others: [Int]) -> Text {
  if drawing.kind(shape) == :smudge { return "isn’t a ring, a bar or a hook" }
  linked = others.filter(
    other => drawing.figure.are_linked(shape, other) and drawing.kind(other) != :smudge
  )
  if linked.is_empty() { return "stands alone" }
  linked
    .map(other => fact(drawing.figure.relation(shape, other), name_of(drawing, other)))
    .join(", ")
}

fn fact(relation: Relation, other: Str) -> Text {
  match relation {
    :apart => "is clear of {other}"
    :touches => "touches {other}"
    :crosses => "crosses {other}"
    :inside => "floats inside {other}"
    :touches_inside => "touches {other} from inside"
    :encloses => "encloses {other}"
    :touches_enclosed => "encloses and touches {other}"
  }
}

const apologies: List<Text> = [
  "Forgive me, but",
  "If I may,",
  "I hate to mention it, but",
  "It’s easily done, but",
  "I’m afraid",
]

// What the demon says about a mistake.
pub fn remark_on(note: Note, original: Drawing, attempt: Drawing) -> Text {
  complaint = match note.mistake {
    :missing(shape) => "a {original.kind(shape).name} is missing, along with its links"
    :stray(shape) if attempt.kind(shape) == :smudge => "I can’t make out {name_of(attempt, shape)}"
    :stray(shape) => "{name_of(attempt, shape)} matches nothing in the diagram"
    :wrong_kind(pair) =>
      "{name_of(attempt, pair.drawn)} should be a {original.kind(pair.original).name}"
    :wrong_relation(first, second, wanted, found) =>
      mix_up(attempt, first.drawn, second.drawn, wanted, found)
  }

  "{apologies[(note.number - 1) % apologies.size]} {complaint}."
}

fn mix_up(attempt: Drawing, first: Int, second: Int, wanted: Relation, found: Relation) -> Text {
  // It's more natural to say that a bar crosses a ring than the other way round.
  if attempt.kind(first) == :ring and attempt.kind(second) != :ring {
    return mix_up(attempt, second, first, converse(wanted), converse(found))
  }

  side = if wanted == :touches and attempt.kind(second) == :ring { " from outside" } else { "" }
  as_drawn = fact(found, name_of(attempt, second))
  "{name_of(attempt, first)} {as_drawn}, when it should {wish(wanted)}{side}"
}

table wish(relation: Relation) -> Str {
  :apart            => "keep clear of it"
  :touches          => "just touch it"
  :crosses          => "cross it"
  :inside           => "float inside it"
  :touches_inside   => "touch it from inside"
  :encloses         => "enclose it without touching"
  :touches_enclosed => "enclose and touch it"
}

// What the next class up required, beside what the candidate had.
pub fn shortfall(degree: Degree, resits: Int) -> Text {
  higher = degree.class.next_up() else return "There’s no higher class."
  share =
    "{higher.percent}%, which is {higher.marks_needed(degree.out_of)} of {degree.out_of} marks"
  "A {higher.title} needs {share}, and allows {resits_in_words(higher.most_resits)}. "
    + "You had {degree.marks.with_noun("mark", "marks")} and {resits_in_words(resits)}."
}

fn resits_in_words(count: Int) -> Text {
  if count == 0 { "no Resit" } else { count.with_noun("Resit", "Resits") }
}

pub fn capitalized(words: Str) -> Text { words.first_bytes(1).upper_ascii() + words[1..] }
