// The ways in which a drawing can differ from the original, once their shapes are matched.
import ./figure { Figure, relations_are_mutual }
import ./matching { Matching }
import ./relation { Relation }
import ./scheme { are_misrelated, is_misshapen, is_taken, marks_lost, relations_lost }

part proofs/mistake

// An original shape and the drawn shape that matches it, by their positions in the two figures.
pub data Pair { original: Int, drawn: Int }

pub type Mistake =
  | missing(original: Int)
  | wrong_kind(Pair)
  | wrong_relation(first: Pair, second: Pair, wanted: Relation, found: Relation)
  | stray(drawn: Int)

// The drawn shapes that a mistake is about.
pub fn Mistake.drawn_shapes(self) -> List<Int> {
  match self {
    :missing(_) => []
    :stray(shape) => [shape]
    :wrong_kind(pair) => [pair.drawn]
    :wrong_relation(first, second, _, _) => [first.drawn, second.drawn]
  }
}

pub fn Mistake.original_shapes(self) -> List<Int> {
  match self {
    :missing(shape) => [shape]
    :stray(_) => []
    :wrong_kind(pair) => [pair.original]
    :wrong_relation(first, second, _, _) => [first.original, second.original]
  }
}

pub fn list_mistakes(original: Figure, drawn: Figure, matching: Matching) -> List<Mistake> {
  // Nobody is blamed for something that they got right, and nothing wrong is overlooked.
  claim every mistake: Mistake {
    result.has(mistake) == is_real(mistake, original, drawn, matching)
  }

  // Nor is anyone blamed twice for the same thing.
  claim result.all_distinct(mistake => mistake)

  claim result.sum(mistake => due_for(mistake, original, matching.partners))
    == marks_lost(original, drawn, matching.partners)

  pairs = pairs_in(matching)
  others = wrong_kinds(original, drawn, pairs)
    + wrong_relations(original, drawn, pairs)
    + strays(drawn, matching)
  proof dues_follow_the_scheme(original, drawn, matching, pairs)
  prove every mistake in others { mistake is not :missing(_) }
  missing_shapes(matching) + others
}

pub fn pairs_in(matching: Matching) -> List<Pair> {
  claim every pair: Pair { result.has(pair) == is_matched(pair, matching) }
  claim result.all_distinct(pair => pair) and are_pairs_of(result, matching)

  var pairs = List<Pair>()
  for original, partner in matching.partners {
    if partner is some(drawn) { pairs.push(Pair { original, drawn }) }
  }

  pairs
}

fn missing_shapes(matching: Matching) -> List<Mistake> {
  claim every original: Figure {
    result.sum(mistake => due_for(mistake, original, matching.partners))
      == range_list(0, matching.partners.size)
        .sum(shape => due_if_missing(original, matching.partners, shape))
  }

  claim result.all_distinct(mistake => mistake)
  claim every mistake: Mistake {
    result.has(mistake)
      == (mistake is :missing(shape) and matching.partners.get(shape) is some(none))
  }

  var mistakes = List<Mistake>()
  for at, partner in matching.partners {
    if partner is none { mistakes.push(:missing(at)) }
  }

  mistakes
}

fn strays(drawn: Figure, matching: Matching) -> List<Mistake> {
  claim result.size
    == range_list(0, drawn.shapes.size).count(shape => not is_taken(shape, matching.partners))
  claim result.all_distinct(mistake => mistake)
  claim every mistake: Mistake {
    result.has(mistake)
      == (mistake is :stray(shape)
        and 0 <= shape < drawn.shapes.size
        and not matching.partners.has(shape))
  }

  var mistakes = List<Mistake>()
  for at in 0..drawn.shapes.size {
    if not matching.partners.has(at) { mistakes.push(:stray(at)) }
  }

  mistakes
}

fn wrong_kinds(original: Figure, drawn: Figure, pairs: [Pair]) -> List<Mistake> {
  proved require pairs.all_distinct(pair => pair)
  claim result.all_distinct(mistake => mistake)
  claim every mistake: Mistake {
    result.has(mistake)
      == (mistake is :wrong_kind(pair) and pairs.has(pair) and differs(mistake, original, drawn))
  }

  claim result.size == pairs.count(pair => kinds_differ(pair, original, drawn))

  wrong = pairs.filter(pair => original.shapes[pair.original].kind != drawn.shapes[pair.drawn].kind)
  wrong.map(pair => Mistake.wrong_kind(pair))
}

fn wrong_relations(original: Figure, drawn: Figure, pairs: [Pair]) -> List<Mistake> {
  proved require pairs.all_distinct(pair => pair)
  claim result.all_distinct(mistake => mistake)
  claim every mistake: Mistake {
    result.has(mistake)
      == (mistake is :wrong_relation(a, b, _, _)
        and pairs.has(a)
        and pairs.has(b)
        and differs(mistake, original, drawn))
  }

  claim result.size
    == pairs.sum(pair => pairs.count(other => relations_differ(pair, other, original, drawn)))

  var mistakes = List<Mistake>()
  for at, pair in pairs {
    invariant every mistake: Mistake {
      mistakes.has(mistake)
        == (mistake is :wrong_relation(a, b, _, _)
          and pairs[..at].has(a)
          and pairs.has(b)
          and differs(mistake, original, drawn))
    }

    mistakes.append(wrong_relations_of(pair, original, drawn, pairs))
  }

  mistakes
}

fn wrong_relations_of(
  pair: Pair,
  original: Figure,
  drawn: Figure,
  others: [Pair],
) -> List<Mistake> {
  proved require others.all_distinct(other => other)
  claim result.all_distinct(mistake => mistake)
  claim every mistake: Mistake {
    result.has(mistake)
      == (mistake is :wrong_relation(a, b, _, _)
        and a == pair
        and others.has(b)
        and differs(mistake, original, drawn))
  }

  claim result.size == others.count(other => relations_differ(pair, other, original, drawn))

  var mistakes = List<Mistake>()
  for other in others {
    // Each two shapes are compared once.
    if other.original >= pair.original { continue }
    wanted = original.relation(pair.original, other.original)
    found = drawn.relation(pair.drawn, other.drawn)
    if wanted != found { mistakes.push(:wrong_relation(pair, other, wanted, found)) }
  }

  mistakes
}

pub spec fn is_real(mistake: Mistake, original: Figure, drawn: Figure, matching: Matching) -> Bool {
  match mistake {
    :missing(shape) => matching.partners.get(shape) is some(none)
    :stray(shape) => 0 <= shape < drawn.shapes.size and not matching.partners.has(shape)
    :wrong_kind(pair) => is_matched(pair, matching) and differs(mistake, original, drawn)
    :wrong_relation(first, second, _, _) => is_matched(first, matching)
      and is_matched(second, matching)
      and differs(mistake, original, drawn)
  }
}

spec fn differs(mistake: Mistake, original: Figure, drawn: Figure) -> Bool {
  match mistake {
    :wrong_kind(pair) => kinds_differ(pair, original, drawn)
    :wrong_relation(first, second, wanted, found) => first.original > second.original
      and wanted == original.relation(first.original, second.original)
      and found == drawn.relation(first.drawn, second.drawn)
      and wanted != found
    else => false
  }
}

spec fn is_matched(pair: Pair, matching: Matching) -> Bool {
  0 <= pair.original < matching.partners.size and matching.partners[pair.original] == pair.drawn
}

spec fn kinds_differ(pair: Pair, original: Figure, drawn: Figure) -> Bool {
  original.shapes.get(pair.original)?.kind != drawn.shapes.get(pair.drawn)?.kind
}

spec fn relations_differ(later: Pair, earlier: Pair, original: Figure, drawn: Figure) -> Bool {
  later.original > earlier.original
    and original.relation_of(later.original, earlier.original)
      != drawn.relation_of(later.drawn, earlier.drawn)
}

spec fn are_pairs_of(pairs: [Pair], matching: Matching) -> Bool {
  (every pair in pairs { is_matched(pair, matching) })
    and pairs.map(pair => pair.original)
      == range_list(0, matching.partners.size).filter(shape => matching.partners[shape] is not none)
}

// A missing shape takes its links with it, or it would pay to leave out a hard one.
pub spec fn due_for(mistake: Mistake, original: Figure, partners: [Int?]) -> Int {
  if mistake is :missing(shape) { 1 + links_lost(original, partners, shape) } else { 1 }
}

spec fn links_lost(original: Figure, partners: [Int?], shape: Int) -> Int {
  range_list(0, partners.size).count(other => loses_link(original, partners, shape, other))
}

// A link between two missing shapes is only lost once, with the first of them.
spec fn loses_link(original: Figure, partners: [Int?], shape: Int, other: Int) -> Bool {
  original.relation_of(shape, other) != :apart
    and not (other < shape and partners.get(other) is some(none))
}
