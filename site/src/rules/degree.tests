fn class_for(marks: Int, out_of: Int, resits: Int) -> Class {
  scores = List.filled(resits, Score { marks: 0, out_of: 0, grade: :resit })
  Degree(scores + [Score { marks, out_of, grade: :pass }]).class
}

test class_for {
  54, 60, 0 => :first
  53, 60, 0 => :second
  60, 67, 0 => :second  // That's 89.6%, which isn't rounded up.
  59, 60, 1 => :second
  45, 60, 1 => :second
  44, 60, 0 => :third
  58, 60, 2 => :third
  36, 60, 2 => :third
  35, 60, 0 => :no_degree
  57, 60, 3 => :no_degree
  0, 60, 6  => :no_degree
}

fn best_after(best: Degree?, degree: Degree, is_official: Bool = true) -> Degree? {
  var kept = best
  keep_the_best(edit kept, degree, is_official)
  kept
}

fn second(marks: Int, out_of: Int) -> Degree { Degree { class: :second, marks, out_of } }

test "the best degree goes by class, and then by share, and a tie keeps the earlier" {
  best = second(57, 64)
  first = Degree { class: :first, marks: 64, out_of: 64 }
  expect best_after(best, second(58, 66)) == best
  expect best_after(best, Degree { class: :third, marks: 59, out_of: 64 }) == best
  expect best_after(best, first, is_official: false) == best
  expect best_after(best, second(59, 66)) == second(59, 66)
  expect best_after(second(63, 64), Degree { ..first, marks: 58 })?.class == :first
  expect best_after(second(48, 64), second(51, 68)) == second(48, 64)
}

test "only an official degree can be the first to be kept" {
  expect best_after(none, second(57, 64)) == second(57, 64)
  expect best_after(none, second(57, 64), is_official: false) is none
  expect best_after(none, Degree { class: :no_degree, marks: 56, out_of: 64 }) is none
}
