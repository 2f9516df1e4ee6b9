// Marks a drawing. There's a mark for each of the original's shapes and for each link between them.
import ./figure { Figure }
import ./matching { Matching, settles }
import ./mistake { Mistake, due_for, is_real, list_mistakes }
import ./scheme { marks_lost }
import ./search { best_matching }

pub table Grade | title: Str {
  resit         | "Resit"
  pass          | "Pass"
  distinction   | "Distinction"
}

pub type Marking {
  pub readonly matching: Matching,
  pub readonly mistakes: List<Mistake>,
  // The marks that each mistake loses.
  pub readonly costs: List<Int>,
  pub readonly out_of: Int,
}
  // No mistake is free, and none earns marks.
  claim @costs.size == @mistakes.size and every cost in @costs { cost >= 1 }
  claim @out_of >= 0

pub fn mark(original: Figure, drawn: Figure) -> Marking {
  claim settles(result.matching, original, drawn)
  claim every mistake: Mistake {
    result.mistakes.has(mistake) == is_real(mistake, original, drawn, result.matching)
  }

  // No shape is left out unnoticed.
  claim every shape in 0..original.shapes.size {
    result.mistakes.has(:missing(shape))
      or (result.matching.partners[shape] is some(partner) and 0 <= partner < drawn.shapes.size)
  }

  // No mistake is listed twice, not even a relation as seen from its other side.
  claim result.mistakes.all_distinct(mistake => mistake)
  claim every one in result.mistakes {
    every other in result.mistakes {
      if one is :wrong_relation(a, b, _, _) and other is :wrong_relation(c, d, _, _) {
        one == other
          or ((a.drawn, b.drawn) != (c.drawn, d.drawn) and (a.drawn, b.drawn) != (d.drawn, c.drawn))
      }
    }
  }

  claim result.out_of == original.shapes.size + original.links()
  claim every i, mistake in result.mistakes {
    result.costs[i] == due_for(mistake, original, result.matching.partners)
  }

  claim result.costs.sum() == marks_lost(original, drawn, result.matching.partners)

  // If the drawing could pass by any matching, it loses no more marks than it would by that one.
  claim every rival: Matching {
    if original.shapes.size < 100
        and settles(rival, original, drawn)
        and marks_lost(original, drawn, rival.partners) * 4 <= result.out_of {
      result.costs.sum() <= marks_lost(original, drawn, rival.partners)
    }
  }

  mark_as_matched(original, drawn, best_matching(original, drawn, marks_to_spare(worth(original))))
}

fn mark_as_matched(original: Figure, drawn: Figure, matching: Matching) -> Marking {
  mistakes = list_mistakes(original, drawn, matching)
  costs = mistakes.map(mistake => cost(mistake, original, matching))
  Marking { matching, mistakes, costs, out_of: worth(original) }
}

fn worth(original: Figure) -> Int { original.shapes.size + original.link_count() }

// A pass takes three quarters of the marks.
fn marks_to_spare(out_of: Int) -> Int { out_of / 4 }

fn cost(mistake: Mistake, original: Figure, matching: Matching) -> Int {
  claim result == due_for(mistake, original, matching.partners)

  :missing(shape) = mistake else return 1
  var marks = 1
  for other, partner in matching.partners {
    if original.are_linked(shape, other) and (partner is not none or other > shape) { marks += 1 }
  }

  marks
}

pub fn Marking.marks(self) -> Int {
  claim result + min(@costs.sum(), @out_of) == @out_of
  claim if @out_of > 0 { (result == @out_of) == @mistakes.is_empty() }

  max(@out_of - @costs.sum(), 0)
}

pub fn Marking.pass_mark(self) -> Int {
  // It's the lowest mark that's at least three quarters.
  claim (result - 1) * 4 < @out_of * 3 <= result * 4

  @out_of - marks_to_spare(@out_of)
}

pub fn Marking.grade(self) -> Grade {
  claim (result == :distinction) == @mistakes.is_empty()
  claim if @out_of > 0 and not @mistakes.is_empty() {
    (result == :pass) == (@costs.sum() * 4 <= @out_of)
  }

  // The stamp on the report agrees with the two numbers beside it.
  claim if @marks() returns marks { (result == :resit) == (marks < @pass_mark()) }

  if @mistakes.is_empty() { return :distinction }
  if @marks() >= @pass_mark() { :pass } else { :resit }
}
