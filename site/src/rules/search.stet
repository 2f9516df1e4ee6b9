// Looks for the matching that loses the fewest marks, so that the player has the benefit of any
// doubt. It's a branch and bound search, which settles the original shapes one at a time.
import ./figure { Figure }
import ./geometry { center_of }
import ./matching { Matching, is_eligible, settles }
import ./relation { Relation }
import ./scheme { are_misrelated, is_misshapen, is_taken, marks_lost, relations_lost }

part proofs/search

// A penalty counts lost marks first. In a tie, it's better for a link to go with a missing shape
// than to be a mistake of its own. After that, the partners that lie closest together win, since
// they're the ones that a person would expect.
const farthest = 2000
const one_link = 10 * farthest
const heaviest_tie = 10 * one_link
const one_mark = 100 * heaviest_tie

// A scribble can be matched in millions of equally bad ways. So after this many steps, the search
// only goes on looking for matchings that are good enough to pass.
const usual_patience = 3000

// One way to settle an original shape, and what it would add to the penalty.
data Choice { partner: Int?, penalty: Int }

// A matching that settles every shape.
data Solution { matching: Matching, penalty: Int }

data Search {
  original: read Figure,
  drawn: read Figure,
  marks_to_spare: Int,
  patience: Int,
  best: Solution? = none,
  steps: Int = 0,
}

pub fn best_matching(
  original: Figure,
  drawn: Figure,
  marks_to_spare: Int,
  patience: Int = usual_patience,
) -> Matching {
  claim settles(result, original, drawn)
  claim every rival: Matching {
    if is_contender(rival, original, drawn, marks_to_spare) {
      marks_lost(original, drawn, result.partners) <= marks_lost(original, drawn, rival.partners)
    }
  } by {
    spending_follows_the_scheme(result, original, drawn)
  }

  var search = Search { original, drawn, marks_to_spare, patience }
  search.explore(
    Matching(),
    0,
    List.filled_by(original.shapes.size, shape => choices_for(shape, original, drawn)),
  )
  search.best?.matching else panic("exploring always finds a matching")
}

// A matching that's good enough to pass. With a hundred shapes, ties could add up to a mark.
pub spec fn is_contender(
  rival: Matching,
  original: Figure,
  drawn: Figure,
  marks_to_spare: Int,
) -> Bool {
  original.shapes.size < 100
    and settles(rival, original, drawn)
    and marks_lost(original, drawn, rival.partners) <= marks_to_spare
}

fn choices_for(shape: Int, original: Figure, drawn: Figure) -> List<Choice> {
  claim are_choices_for(shape, result, original, drawn, [])

  wanted = original.shapes[shape]

  // Going without a partner loses a mark, and leaves one more drawn shape as a stray.
  var tie = heaviest_tie
  for other in 0..original.shapes.size {
    if original.are_linked(shape, other) and tie > one_link { tie -= one_link }
  }

  var choices: List<Choice> = [Choice { partner: none, penalty: 2 * one_mark + tie }]
  for partner, found in drawn.shapes {
    if found.kind == :smudge { continue }
    distance = center_of(wanted.outline).distance(center_of(found.outline))
    for_kind = if found.kind == wanted.kind { 0 } else { one_mark }
    choices.push(Choice { partner, penalty: for_kind + distance.to_int_clamped(0, farthest) })
  }

  choices
}

// `unsettled` has the choices that are left for each original shape that `matching` hasn't reached.
fn Search.explore(edit self, matching: Matching, penalty: Int, unsettled: [List<Choice>]) {
  proved require every partner in matching.partners { is_eligible(partner, @drawn) }
  proved require comes_to(
    penalty,
    spent(@original, @drawn, matching.partners),
    matching.partners.size,
  )
  proved require are_left_after(matching.partners, unsettled, @original, @drawn)
  proved require if @best is some(best) { is_sound(best, @original, @drawn) }
  claim identical(self, Search { ..old self, best: @best, steps: @steps })
  claim @best is some(best) and is_sound(best, @original, @drawn)
  claim if old @best is some(before) { @best is some(best) and best.penalty <= before.penalty }
  claim if @best is some(best) {
    is_unbeaten(best.penalty, matching.partners, @original, @drawn, @marks_to_spare)
  }

  at_least = penalty + unsettled.sum(choices => cheapest(choices))
  if @best is some(best) {
    proof skipping_is_safe(
      best.penalty, penalty, at_least, matching.partners, unsettled, @original, @drawn,
      @marks_to_spare,
    )
    if at_least >= best.penalty { return }
    if @steps > @patience and @marks_lost(at_least) > @marks_to_spare { return }
  }

  @steps += 1

  choices = unsettled.first() else {
    @best = Solution { matching, penalty }
    return
  }

  cheapest_first = choices.sorted_by(choice => choice.penalty)
  prove offers(cheapest_first, none)
  for at, choice in cheapest_first {
    invariant if @best is some(best) {
      is_sound(best, @original, @drawn)
    } else {
      every tried in cheapest_first[..at] {
        tried.partner is not none and matching.partners.has(tried.partner)
      }
    }

    invariant if @best is some(best) {
      are_tried(
        cheapest_first[..at],
        best.penalty,
        matching.partners,
        @original,
        @drawn,
        @marks_to_spare,
      )
    }

    longer = matching.followed_by(choice.partner) else continue
    rest = @choices_after(matching, choice.partner, unsettled[1..])
    @explore(longer, penalty + choice.penalty, rest)
  }

  proof choices_cover_everything(
    @best?.penalty else 0,
    matching.partners,
    cheapest_first,
    @original,
    @drawn,
    @marks_to_spare,
  )
}

fn cheapest(choices: [Choice]) -> Int {
  claim every choice in choices { result <= choice.penalty }

  choices.min_by(choice => choice.penalty)?.penalty else 0
}

// A penalty leaves out the difference in the number of shapes, which no matching can change.
fn Search.marks_lost(self, penalty: Int) -> Int {
  penalty / one_mark + @drawn.shapes.size - @original.shapes.size
}

// What's left for the later shapes once the next one has this partner.
fn Search.choices_after(
  self,
  matching: Matching,
  partner: Int?,
  later: [List<Choice>],
) -> List<List<Choice>> {
  proved require every offset, choices in later {
    are_choices_for(
      matching.partners.size + 1 + offset,
      choices,
      @original,
      @drawn,
      matching.partners,
    )
  }

  claim result.size == later.size
  claim every offset, choices in result {
    are_choices_for(
      matching.partners.size + 1 + offset,
      choices,
      @original,
      @drawn,
      matching.partners + [partner],
    )
  }

  List.filled_by(
    later.size,
    offset => @repriced(later[offset], matching.partners.size + 1 + offset, matching, partner),
  )
}

// A choice now costs a mark more if it would get its relation to the newly settled shape wrong.
fn Search.repriced(
  self,
  choices: [Choice],
  shape: Int,
  matching: Matching,
  partner: Int?,
) -> List<Choice> {
  claim if are_choices_for(shape, choices, @original, @drawn, matching.partners) {
    are_choices_for(shape, result, @original, @drawn, matching.partners + [partner])
  }

  wanted = @original.relation(matching.partners.size, shape)
  var left = List<Choice>()
  for at, choice in choices {
    invariant every seen in choices[..at] {
      if seen.partner is none or seen.partner != partner { offers(left, seen.partner) }
    }

    invariant if are_choices_for(shape, choices, @original, @drawn, matching.partners) {
      every kept in left {
        is_eligible(kept.partner, @drawn)
          and comes_to(
            kept.penalty,
            price(@original, @drawn, matching.partners + [partner], shape, kept.partner),
            1,
          )
      }
    }

    if partner is not none and choice.partner == partner { continue }
    extra = if @relation_drawn(partner, choice.partner) == wanted { 0 } else { one_mark }
    left.push(Choice { partner: choice.partner, penalty: choice.penalty + extra })
  }

  left
}

// A shape that wasn't drawn is linked to nothing.
fn Search.relation_drawn(self, first: Int?, second: Int?) -> Relation {
  (some(one), some(other)) = (first, second) else return :apart
  @drawn.relation(one, other)
}
