// Looks for the matching that loses the fewest marks, so that the player has the benefit of any
// doubt. It's a branch and bound search, which settles the original shapes one at a time.
import ./figure { Figure }
import ./geometry { center_of }
import ./matching { Matching, is_eligible, settles }
import ./relation { Relation }

// A penalty counts lost marks first. Ties go to the matching whose partners lie closest together,
// which is the one that a person would expect.
const farthest = 2000
const one_mark = 100 * farthest

// A scribble can be matched in millions of equally bad ways. So after this many steps, the search
// only goes on looking for matchings that are good enough to pass.
const patience = 3000

// One way to settle an original shape, and what it would add to the penalty.
data Choice { partner: Int?, penalty: Int }

// A matching that settles every shape.
data Solution { matching: Matching, penalty: Int }

data Search {
  original: read Figure,
  drawn: read Figure,
  marks_to_spare: Int,
  best: Solution? = none,
  steps: Int = 0,
}

pub fn best_matching(original: Figure, drawn: Figure, marks_to_spare: Int) -> Matching {
  claim settles(result, original, drawn)

  var search = Search { original, drawn, marks_to_spare }
  search.explore(
    Matching(),
    0,
    List.filled_by(original.shapes.size, shape => choices_for(shape, original, drawn)),
  )
  search.best?.matching else panic("exploring always finds a matching")
}

fn choices_for(shape: Int, original: Figure, drawn: Figure) -> List<Choice> {
  claim are_open(result, drawn)

  wanted = original.shapes[shape]

  // Going without a partner loses a mark, and leaves one more drawn shape as a stray.
  var choices: List<Choice> = [Choice { partner: none, penalty: 2 * one_mark + farthest }]
  for partner, found in drawn.shapes {
    if found.kind == :smudge { continue }
    distance = center_of(wanted.outline).distance(center_of(found.outline))
    for_kind = if found.kind == wanted.kind { 0 } else { one_mark }
    choices.push(Choice { partner, penalty: for_kind + distance.to_int_clamped(0, farthest) })
  }

  choices
}

// `unsettled` has the choices that are left for each original shape that `matching` hasn't reached.
fn Search.explore(edit self, matching: Matching, penalty: Int, unsettled: [List<Choice>]) {
  proved require matching.partners.size + unsettled.size == @original.shapes.size
  proved require every partner in matching.partners { is_eligible(partner, @drawn) }
  proved require every choices in unsettled { are_open(choices, @drawn) }
  proved require if @best is some(best) { settles(best.matching, @original, @drawn) }
  claim identical(self, Search { ..old self, best: @best, steps: @steps })
  claim @best is some(best) and settles(best.matching, @original, @drawn)

  at_least =
    penalty + unsettled.sum(choices => choices.min_by(choice => choice.penalty)?.penalty else 0)
  if @best is some(best) {
    if at_least >= best.penalty { return }
    if @steps > patience and @marks_lost(at_least) > @marks_to_spare { return }
  }

  @steps += 1

  choices = unsettled.first() else {
    @best = Solution { matching, penalty }
    return
  }

  cheapest_first = choices.sorted_by(choice => choice.penalty)
  for at, choice in cheapest_first {
    invariant identical(self, Search { ..old self, best: @best, steps: @steps })
    invariant if @best is some(best) {
      settles(best.matching, @original, @drawn)
    } else {
      every tried in cheapest_first[..at] { tried.partner is not none }
    }

    longer = matching.followed_by(choice.partner) else continue
    rest = @choices_after(matching.partners.size, choice.partner, unsettled[1..])
    @explore(longer, penalty + choice.penalty, rest)
  }
}

// A penalty leaves out the difference in the number of shapes, which no matching can change.
fn Search.marks_lost(self, penalty: Int) -> Int {
  penalty / one_mark + @drawn.shapes.size - @original.shapes.size
}

// What's left for the later shapes once this one has its partner. A choice now costs a mark more if
// it would get its relation to this shape wrong.
fn Search.choices_after(
  self,
  shape: Int,
  partner: Int?,
  later: [List<Choice>],
) -> List<List<Choice>> {
  proved require every choices in later { are_open(choices, @drawn) }
  claim result.size == later.size and every choices in result { are_open(choices, @drawn) }

  var rest = later.list()
  for offset, edit choices in rest {
    wanted = @original.relation(shape, shape + 1 + offset)
    choices.retain(choice => choice.partner is none or choice.partner != partner)
    for edit choice in choices {
      if @relation_drawn(partner, choice.partner) != wanted { choice.penalty += one_mark }
    }
  }

  rest
}

// A shape that wasn't drawn is linked to nothing.
fn Search.relation_drawn(self, first: Int?, second: Int?) -> Relation {
  (some(one), some(other)) = (first, second) else return :apart
  @drawn.relation(one, other)
}

// A shape can always go without a partner, so the search never comes to a dead end.
spec fn are_open(choices: [Choice], drawn: Figure) -> Bool {
  (any choice in choices { choice.partner is none })
    and every choice in choices { is_eligible(choice.partner, drawn) }
}
