// The proof that what's due for the listed mistakes adds up to what the scheme says is lost.
part of mistake

// What the list charges to one original shape: for being missing, and for its wrong relations to
// the shapes before it.
spec fn due_if_missing(original: Figure, partners: [Int?], shape: Int) -> Int {
  if partners.get(shape) is some(none) { 1 + links_lost(original, partners, shape) } else { 0 }
}

spec fn due_for_kind(original: Figure, drawn: Figure, partners: [Int?], shape: Int) -> Int {
  Int(
    partners.get(shape) is some(some(_)) and is_misshapen(original, drawn, shape, partners[shape])
  )
}

spec fn due_for_relation(
  original: Figure,
  drawn: Figure,
  partners: [Int?],
  earlier: Int,
  later: Int,
) -> Int {
  Int(
    earlier < later
      and partners.get(earlier) is some(some(_))
      and partners.get(later) is some(some(_))
      and are_misrelated(original, drawn, earlier, partners[earlier], later, partners[later])
  )
}

spec fn due_for_relations(original: Figure, drawn: Figure, partners: [Int?], later: Int) -> Int {
  range_list(0, partners.size)
    .sum(earlier => due_for_relation(original, drawn, partners, earlier, later))
}

// The list charges this link to the earlier shape, which is missing, and the scheme to the later.
spec fn passed_on(original: Figure, partners: [Int?], earlier: Int, later: Int) -> Int {
  Int(
    earlier < later
      and partners.get(earlier) is some(none)
      and original.relation_of(earlier, later) != :apart
  )
}

spec fn passed_from(original: Figure, partners: [Int?], earlier: Int) -> Int {
  range_list(0, partners.size).sum(later => passed_on(original, partners, earlier, later))
}

spec fn passed_to(original: Figure, partners: [Int?], later: Int) -> Int {
  range_list(0, partners.size).sum(earlier => passed_on(original, partners, earlier, later))
}

proof fn dues_follow_the_scheme(
  original: Figure,
  drawn: Figure,
  matching: Matching,
  pairs: [Pair],
) {
  require are_pairs_of(pairs, matching)
  claim range_list(0, matching.partners.size)
        .sum(shape => due_if_missing(original, matching.partners, shape))
      + pairs.count(pair => kinds_differ(pair, original, drawn))
      + pairs.sum(pair => pairs.count(other => relations_differ(pair, other, original, drawn)))
      + range_list(0, drawn.shapes.size).count(shape => not is_taken(shape, matching.partners))
    == marks_lost(original, drawn, matching.partners)

  partners = matching.partners
  shapes = range_list(0, partners.size)
  count_over_pairs(
    matching,
    pairs,
    pair => kinds_differ(pair, original, drawn),
    shape => due_for_kind(original, drawn, partners, shape),
  )
  prove every pair in pairs {
    pairs.count(other => relations_differ(pair, other, original, drawn))
      == due_for_relations(original, drawn, partners, pair.original)
  } by {
    relations_by_shape(original, drawn, matching, pairs, pair)
  }

  sum_over_pairs(
    matching,
    pairs,
    pair => pairs.count(other => relations_differ(pair, other, original, drawn)),
    shape => due_for_relations(original, drawn, partners, shape),
  )

  // Whatever one shape passes on, another takes.
  sum_by_rows_or_columns(
    shapes,
    shapes,
    (earlier, later) => passed_on(original, partners, earlier, later),
    shape => passed_from(original, partners, shape),
    shape => passed_to(original, partners, shape),
  )
  shapes_balance(original, drawn, partners, partners.size)
}

proof fn relations_by_shape(
  original: Figure,
  drawn: Figure,
  matching: Matching,
  pairs: [Pair],
  pair: Pair,
) {
  require are_pairs_of(pairs, matching), is_matched(pair, matching)
  claim pairs.count(other => relations_differ(pair, other, original, drawn))
    == due_for_relations(original, drawn, matching.partners, pair.original)

  count_over_pairs(
    matching,
    pairs,
    other => relations_differ(pair, other, original, drawn),
    earlier => due_for_relation(original, drawn, matching.partners, earlier, pair.original),
  )
}

proof fn shapes_balance(original: Figure, drawn: Figure, partners: [Int?], count: Int) {
  require 0 <= count <= partners.size

  spec shapes = range_list(0, count)
  claim shapes.sum(shape => due_if_missing(original, partners, shape))
      + shapes.sum(shape => due_for_kind(original, drawn, partners, shape))
      + shapes.sum(shape => due_for_relations(original, drawn, partners, shape))
      + shapes.sum(shape => passed_to(original, partners, shape))
    == shapes.sum(shape => Int(is_misshapen(original, drawn, shape, partners[shape])))
      + shapes.sum(later => relations_lost(original, drawn, partners, later))
      + shapes.sum(shape => passed_from(original, partners, shape))

  if count > 0 {
    shapes_balance(original, drawn, partners, count - 1)
    links_balance(original, drawn, partners, count - 1, partners.size)
  }
}

proof fn links_balance(original: Figure, drawn: Figure, partners: [Int?], shape: Int, count: Int) {
  require 0 <= shape < partners.size, 0 <= count <= partners.size

  spec others = range_list(0, count)
  claim (if partners[shape] is none {
    others.count(other => loses_link(original, partners, shape, other))
  } else {
    0
  })
      + others.sum(earlier => due_for_relation(original, drawn, partners, earlier, shape))
      + others.sum(earlier => passed_on(original, partners, earlier, shape))
    == range_list(0, min(count, shape)).sum(
      earlier => Int(
        are_misrelated(original, drawn, earlier, partners[earlier], shape, partners[shape])
      )
    ) + others.sum(later => passed_on(original, partners, shape, later))

  if count > 0 {
    links_balance(original, drawn, partners, shape, count - 1)
    relations_are_mutual(original, shape, count - 1)
  }
}

// A sum over the pairs is a sum over all the original shapes, in which a missing one adds nothing.
proof fn sum_over_pairs(
  matching: Matching,
  pairs: [Pair],
  of_pair: fn(Pair) -> Int,
  of_shape: fn(Int) -> Int,
) {
  require are_pairs_of(pairs, matching)
  require every pair in pairs { of_pair(pair) == of_shape(pair.original) }
  require every shape, partner in matching.partners { partner is not none or of_shape(shape) == 0 }
  claim pairs.sum(of_pair) == range_list(0, matching.partners.size).sum(of_shape)

  prove pairs.sum(of_pair) == pairs.map(pair => pair.original).sum(of_shape)

  filter_sum(
    range_list(0, matching.partners.size),
    shape => matching.partners[shape] is not none,
    of_shape,
  )
}

proof fn count_over_pairs(
  matching: Matching,
  pairs: [Pair],
  is_counted: fn(Pair) -> Bool,
  of_shape: fn(Int) -> Int,
) {
  require are_pairs_of(pairs, matching)
  require every pair in pairs { Int(is_counted(pair)) == of_shape(pair.original) }
  require every shape, partner in matching.partners { partner is not none or of_shape(shape) == 0 }
  claim pairs.count(is_counted) == range_list(0, matching.partners.size).sum(of_shape)

  sum_over_pairs(matching, pairs, pair => Int(is_counted(pair)), of_shape)
}
