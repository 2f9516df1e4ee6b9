// The proof that the search passes over no better matching that could pass.
part of search

// The marks in a choice's penalty, once the shapes in `settled` have their partners.
spec fn price(original: Figure, drawn: Figure, settled: [Int?], shape: Int, partner: Int?) -> Int {
  claim result >= 0

  if settled.is_empty() {
    return Int(is_misshapen(original, drawn, shape, partner)) + Int(partner is none)
  }

  last = settled.size - 1
  price(original, drawn, settled[..last], shape, partner)
    + Int(are_misrelated(original, drawn, last, settled[last], shape, partner))
}

// The marks in a matching's penalty.
spec fn spent(original: Figure, drawn: Figure, partners: [Int?]) -> Int {
  claim result >= 0

  if partners.is_empty() { return 0 }
  last = partners.size - 1
  spent(original, drawn, partners[..last])
    + price(original, drawn, partners[..last], last, partners[last])
}

// Whether a penalty is these marks, and the distances of this many choices.
spec fn comes_to(penalty: Int, marks: Int, choice_count: Int) -> Bool {
  marks * one_mark <= penalty <= marks * one_mark + choice_count * heaviest_tie
}

// A shape has a choice for each partner that's still free, and for none, at the right price.
spec fn are_choices_for(
  shape: Int,
  choices: [Choice],
  original: Figure,
  drawn: Figure,
  settled: [Int?],
) -> Bool {
  (every choice in choices {
    is_eligible(choice.partner, drawn)
      and comes_to(choice.penalty, price(original, drawn, settled, shape, choice.partner), 1)
  })
    and every partner: Int? {
      if is_eligible(partner, drawn) and (partner is none or not settled.has(partner)) {
        offers(choices, partner)
      }
    }
}

spec fn offers(choices: [Choice], partner: Int?) -> Bool {
  any choice in choices { choice.partner == partner }
}

spec fn are_left_after(
  settled: [Int?],
  unsettled: [List<Choice>],
  original: Figure,
  drawn: Figure,
) -> Bool {
  settled.size + unsettled.size == original.shapes.size and every offset, choices in unsettled {
    are_choices_for(settled.size + offset, choices, original, drawn, settled)
  }
}

spec fn is_sound(best: Solution, original: Figure, drawn: Figure) -> Bool {
  settles(best.matching, original, drawn)
    and spent(original, drawn, best.matching.partners) * one_mark <= best.penalty
}

// The highest that a matching's penalty can be, however far apart its partners lie.
spec fn ceiling(rival: Matching, original: Figure, drawn: Figure) -> Int {
  spent(original, drawn, rival.partners) * one_mark + rival.partners.size * heaviest_tie
}

// Whether no passing matching that begins with `settled` could have a lower penalty in marks.
spec fn is_unbeaten(
  penalty: Int,
  settled: [Int?],
  original: Figure,
  drawn: Figure,
  marks_to_spare: Int,
) -> Bool {
  opaque
  every rival: Matching {
    if is_contender(rival, original, drawn, marks_to_spare) and begins_with(rival, settled) {
      penalty <= ceiling(rival, original, drawn)
    }
  }
}

spec fn begins_with(rival: Matching, settled: [Int?]) -> Bool {
  settled.size <= rival.partners.size and rival.partners[..settled.size] == settled
}

proof fn prices_only_rise(
  original: Figure,
  drawn: Figure,
  partners: [Int?],
  from: Int,
  to: Int,
  shape: Int,
  partner: Int?,
) {
  require 0 <= from <= to <= partners.size
  claim price(original, drawn, partners[..from], shape, partner)
    <= price(original, drawn, partners[..to], shape, partner)

  if from < to {
    prices_only_rise(original, drawn, partners, from, to - 1, shape, partner)
  }
}

// This is the bound: no way of settling the next `count` shapes is cheaper than their cheapest
// choices.
proof fn cheapest_is_a_bound(
  rival: Matching,
  settled: [Int?],
  unsettled: [List<Choice>],
  original: Figure,
  drawn: Figure,
  count: Int,
) {
  require settles(rival, original, drawn), begins_with(rival, settled)
  require are_left_after(settled, unsettled, original, drawn), 0 <= count <= unsettled.size
  claim spent(original, drawn, settled) * one_mark
      + unsettled[..count].sum(choices => cheapest(choices))
    <= spent(original, drawn, rival.partners[..settled.size + count]) * one_mark
      + count * heaviest_tie

  if count == 0 { return }
  cheapest_is_a_bound(rival, settled, unsettled, original, drawn, count - 1)
  shape = settled.size + count - 1
  partner = rival.partners[shape]
  prices_only_rise(original, drawn, rival.partners, settled.size, shape, shape, partner)

  // The rival's partner is among the choices, so the cheapest costs no more than it does.
  prove offers(unsettled[count - 1], partner)
}

// Nothing is lost by skipping a branch that can't do better, or can't pass.
proof fn skipping_is_safe(
  best_penalty: Int,
  penalty: Int,
  at_least: Int,
  settled: [Int?],
  unsettled: [List<Choice>],
  original: Figure,
  drawn: Figure,
  marks_to_spare: Int,
) {
  require are_left_after(settled, unsettled, original, drawn)
  require comes_to(penalty, spent(original, drawn, settled), settled.size)
  require at_least == penalty + unsettled.sum(choices => cheapest(choices))
  claim if at_least >= best_penalty
      or at_least / one_mark + drawn.shapes.size - original.shapes.size > marks_to_spare {
    is_unbeaten(best_penalty, settled, original, drawn, marks_to_spare)
  }

  prove every rival: Matching {
    if is_contender(rival, original, drawn, marks_to_spare) and begins_with(rival, settled) {
      at_least <= ceiling(rival, original, drawn)
        and at_least / one_mark + drawn.shapes.size - original.shapes.size <= marks_to_spare
    }
  } by {
    cheapest_is_a_bound(rival, settled, unsettled, original, drawn, unsettled.size)
    spending_follows_the_scheme(rival, original, drawn)
  }
}

// This is the branching: each way of going on begins with one of the next shape's choices.
proof fn choices_cover_everything(
  best_penalty: Int,
  settled: [Int?],
  choices: [Choice],
  original: Figure,
  drawn: Figure,
  marks_to_spare: Int,
) {
  require settled.size < original.shapes.size,
    are_choices_for(settled.size, choices, original, drawn, settled)
  require are_tried(choices, best_penalty, settled, original, drawn, marks_to_spare)
  claim is_unbeaten(best_penalty, settled, original, drawn, marks_to_spare)

  prove every rival: Matching {
    if is_contender(rival, original, drawn, marks_to_spare) and begins_with(rival, settled) {
      best_penalty <= ceiling(rival, original, drawn)
    }
  } by {
    partner = rival.partners[settled.size]
    prove partner is none or not settled.has(partner)

    // So the rival is in one of the branches that were tried.
    prove begins_with(rival, settled + [partner])
  }
}

spec fn are_tried(
  choices: [Choice],
  best_penalty: Int,
  settled: [Int?],
  original: Figure,
  drawn: Figure,
  marks_to_spare: Int,
) -> Bool {
  every choice in choices {
    if choice.partner is none or not settled.has(choice.partner) {
      is_unbeaten(best_penalty, settled + [choice.partner], original, drawn, marks_to_spare)
    }
  }
}

// A penalty has a mark for each missing shape, where the scheme has one for each stray.
proof fn spending_follows_the_scheme(matching: Matching, original: Figure, drawn: Figure) {
  require settles(matching, original, drawn)
  claim spent(original, drawn, matching.partners) + drawn.shapes.size - original.shapes.size
    == marks_lost(original, drawn, matching.partners)

  spending_so_far(matching.partners, original, drawn, matching.partners.size)
  strays_so_far(matching, original, drawn, matching.partners.size)
}

proof fn spending_so_far(partners: [Int?], original: Figure, drawn: Figure, count: Int) {
  require 0 <= count <= partners.size
  claim spent(original, drawn, partners[..count])
    == range_list(0, count).sum(shape => Int(is_misshapen(original, drawn, shape, partners[shape])))
      + range_list(0, count).sum(later => relations_lost(original, drawn, partners, later))
      + partners[..count].count(partner => partner is none)

  if count == 0 { return }
  spending_so_far(partners, original, drawn, count - 1)
  price_so_far(partners, original, drawn, count - 1, count - 1)
}

proof fn price_so_far(partners: [Int?], original: Figure, drawn: Figure, shape: Int, count: Int) {
  require 0 <= count <= shape < partners.size
  claim price(original, drawn, partners[..count], shape, partners[shape])
    == Int(is_misshapen(original, drawn, shape, partners[shape]))
      + Int(partners[shape] is none)
      + range_list(0, count).sum(
        earlier => Int(
          are_misrelated(original, drawn, earlier, partners[earlier], shape, partners[shape])
        )
      )

  if count > 0 { price_so_far(partners, original, drawn, shape, count - 1) }
}

proof fn strays_so_far(matching: Matching, original: Figure, drawn: Figure, count: Int) {
  require settles(matching, original, drawn), 0 <= count <= matching.partners.size
  claim range_list(0, drawn.shapes.size)
      .count(shape => not is_taken(shape, matching.partners[..count]))
    == drawn.shapes.size - count + matching.partners[..count].count(partner => partner is none)

  if count == 0 { return }
  strays_so_far(matching, original, drawn, count - 1)
  shapes = range_list(0, drawn.shapes.size)
  (before, after) = (matching.partners[..count - 1], matching.partners[..count])
  if matching.partners[count - 1] is some(taken) {
    count_differs_at(
      shapes,
      taken,
      shape => not is_taken(shape, before),
      shape => not is_taken(shape, after),
    )
  }
}
