// The ways in which a drawing can differ from the original, once their shapes are matched.
import ./figure { Figure }
import ./matching { Matching }
import ./relation { Relation }

// An original shape and the drawn shape that matches it, by their positions in the two figures.
pub data Pair { original: Int, drawn: Int }

pub type Mistake =
  | missing(original: Int)
  | wrong_kind(Pair)
  | wrong_relation(first: Pair, second: Pair, wanted: Relation, found: Relation)
  | stray(drawn: Int)

pub fn list_mistakes(original: Figure, drawn: Figure, matching: Matching) -> List<Mistake> {
  // Nobody is blamed for something that they got right.
  claim every mistake in result { is_real(mistake, original, drawn, matching) }

  var mistakes = List<Mistake>(), pairs = List<Pair>()
  for shape, partner in matching.partners {
    if partner is some(found) {
      pairs.push(Pair { original: shape, drawn: found })
    } else {
      mistakes.push(:missing(shape))
    }
  }

  for i, pair in pairs {
    if original.shapes[pair.original].kind != drawn.shapes[pair.drawn].kind {
      mistakes.push(:wrong_kind(pair))
    }

    for other in pairs[..i] {
      wanted = original.relation(pair.original, other.original)
      found = drawn.relation(pair.drawn, other.drawn)
      if wanted != found { mistakes.push(:wrong_relation(pair, other, wanted, found)) }
    }
  }

  for shape in 0..drawn.shapes.size {
    if not matching.partners.has(shape) { mistakes.push(:stray(shape)) }
  }

  mistakes
}

pub spec fn is_real(mistake: Mistake, original: Figure, drawn: Figure, matching: Matching) -> Bool {
  match mistake {
    :missing(shape) => matching.partners.get(shape) is some(none)
    :stray(shape) => 0 <= shape < drawn.shapes.size and not matching.partners.has(shape)
    :wrong_kind(pair) => is_matched(pair, matching)
      and original.shapes.get(pair.original)?.kind != drawn.shapes.get(pair.drawn)?.kind
    :wrong_relation(first, second, wanted, found) => is_matched(first, matching)
      and is_matched(second, matching)
      and wanted == original.relation(first.original, second.original)
      and found == drawn.relation(first.drawn, second.drawn)
      and wanted != found
  }
}

spec fn is_matched(pair: Pair, matching: Matching) -> Bool {
  0 <= pair.original < matching.partners.size and matching.partners[pair.original] == pair.drawn
}
