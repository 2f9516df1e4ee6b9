// The marking scheme, written plainly for claims. The list of mistakes and the search each count
// lost marks in their own way, and both are proved to agree with this.
import ./figure { Figure }

// `partners` has the drawn shape that matches each original one, if any does.
pub spec fn marks_lost(original: Figure, drawn: Figure, partners: [Int?]) -> Int {
  shapes = range_list(0, partners.size)
  shapes.sum(shape => Int(is_misshapen(original, drawn, shape, partners[shape])))
    + shapes.sum(later => relations_lost(original, drawn, partners, later))
    + range_list(0, drawn.shapes.size).count(shape => not is_taken(shape, partners))
}

// Whether an original shape is missing, or was drawn as another kind.
pub spec fn is_misshapen(original: Figure, drawn: Figure, shape: Int, partner: Int?) -> Bool {
  found = partner else return true
  original.shapes.get(shape)?.kind != drawn.shapes.get(found)?.kind
}

// How many of the shapes before this one stand to it wrongly.
pub spec fn relations_lost(original: Figure, drawn: Figure, partners: [Int?], later: Int) -> Int {
  require 0 <= later < partners.size

  range_list(0, later).sum(
    earlier => Int(
      are_misrelated(original, drawn, earlier, partners[earlier], later, partners[later])
    )
  )
}

pub spec fn are_misrelated(
  original: Figure,
  drawn: Figure,
  first: Int,
  first_partner: Int?,
  second: Int,
  second_partner: Int?,
) -> Bool {
  wanted = original.relation_of(first, second)
  match (first_partner, second_partner) {
    (some(one), some(other)) => drawn.relation_of(one, other) != wanted
    else => wanted != :apart
  }
}

pub spec fn is_taken(shape: Int, partners: [Int?]) -> Bool {
  any partner in partners { partner is some(taken) and taken == shape }
}
