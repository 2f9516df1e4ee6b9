// The degree that a sitting's results add up to, and which of two degrees is the better.
import json { Json }
import ./marking { Grade }

// At graduation, the demon and the stamp are as they would be after the grade that `mood` gives.
pub table Class | title: Str  | percent: Int | most_resits: Int | mood: Grade {
  no_degree     | "No degree" | 0            | 6                | :resit
  third         | "Third"     | 60           | 2                | :pass
  second        | "Second"    | 75           | 1                | :pass
  first         | "First"     | 90           | 0                | :distinction
}

pub fn Class.next_up(self) -> Class? { Class.all.get(Int(self) + 1) }

pub fn Class.marks_needed(self, out_of: Int) -> Int {
  // It's the lowest mark that reaches the class's share.
  claim (result - 1) * 100 < out_of * @percent <= result * 100

  (out_of * @percent).ceil_div(100)
}

// How one paper went.
pub data Score { marks: Int, out_of: Int, grade: Grade }

pub fn count_resits(scores: [Score]) -> Int { scores.count(score => score.grade == :resit) }

pub data Degree { class: Class, marks: Int, out_of: Int }
pub Degree is Json

pub fn Degree.new(scores: [Score]) -> Degree {
  claim result.marks == scores.sum(score => score.marks)
  claim result.out_of == scores.sum(score => score.out_of)
  claim result.class
    == class_due(result.marks, result.out_of, scores.count(score => score.grade == :resit))

  (marks, out_of) = (scores.sum(score => score.marks), scores.sum(score => score.out_of))
  Degree { class: best_class(marks, out_of, count_resits(scores)), marks, out_of }
}

fn best_class(marks: Int, out_of: Int, resits: Int) -> Class {
  claim result == class_due(marks, out_of, resits)

  for class in [Class.first, Class.second, Class.third] {
    if marks >= class.marks_needed(out_of) and resits <= class.most_resits { return class }
  }

  :no_degree
}

// The classes as the regulations word them, for claims.
pub spec fn class_due(marks: Int, out_of: Int, resits: Int) -> Class {
  if marks * 10 >= out_of * 9 and resits <= 0 { return :first }
  if marks * 4 >= out_of * 3 and resits <= 1 { return :second }
  if marks * 5 >= out_of * 3 and resits <= 2 { :third } else { :no_degree }
}

// Nobody is given a lower class for doing better.
pub proof fn better_work_never_lowers_a_class(marks: Int, out_of: Int, resits: Int) {
  claim Int(class_due(marks + 1, out_of, resits)) >= Int(class_due(marks, out_of, resits))
  claim Int(class_due(marks, out_of, resits - 1)) >= Int(class_due(marks, out_of, resits))
}

// Puts a new degree in the best one's place, if it has earned that.
pub fn keep_the_best(edit best: Degree?, degree: Degree, is_official: Bool) {
  claim best
    == if is_official and degree.class != :no_degree and outranks(degree, old best) {
      some(degree)
    } else {
      old best
    }

  // The best degree is never lost, and never falls in class, or in its share within a class.
  claim if old best is some(was) {
    best is some(now)
      and Int(now.class) >= Int(was.class)
      and (now.class != was.class or now.marks * was.out_of >= was.marks * now.out_of)
  }

  if not is_official or degree.class == :no_degree { return }
  if best is some(held) and not degree.beats(held) { return }
  best = degree
}

fn Degree.beats(self, other: Degree) -> Bool {
  if @class != other.class { return Int(@class) > Int(other.class) }
  i128(@marks) * other.out_of > i128(other.marks) * @out_of
}

spec fn outranks(degree: Degree, best: Degree?) -> Bool {
  held = best else return true
  Int(degree.class) > Int(held.class)
    or (degree.class == held.class and degree.marks * held.out_of > held.marks * degree.out_of)
}
