import ./degree { Class }
import ./hands { strays }

// A true copy, with this many strays.
pub fn copy_of(paper: Paper, candidate: Candidate = 1, extras: Int = 0) -> Script {
  invent(paper, candidate) + strays(extras)
}

pub fn copies(extras: [Int], candidate: Candidate = 1) -> List<Script> {
  List.filled_by(extras.size, i => copy_of(Paper.all[i], candidate: candidate, extras: extras[i]))
}

pub fn transcript_of(extras: [Int]) -> Transcript {
  Transcript { candidate: 1, is_official: true, scripts: copies(extras) }
}

fn results_for(extras: [Int]) -> Results { Results(transcript_of(extras)) }

test "six true copies are six distinctions, and a First" {
  results = results_for([0, 0, 0, 0, 0, 0])
  expect results.outcomes.map(row => row.score)
    == [5, 8, 10, 12, 13, 16].map(marks => Score { marks, out_of: marks, grade: :distinction })
  expect results.degree == Degree { class: :first, marks: 64, out_of: 64 }
}

test "strays lower the class by their marks, and by the resits that they cause" {
  (extras, marks, resits, class) = each<([Int; 6], Int, Int, Class)>(
    ([1, 1, 1, 1, 1, 1], 58, 0, :first),
    ([1, 2, 1, 1, 1, 1], 57, 0, :second),
    ([9, 0, 0, 0, 0, 0], 59, 1, :second),
    ([2, 2, 2, 3, 3, 4], 48, 1, :second),
    ([3, 2, 2, 3, 3, 4], 47, 1, :third),
    ([5, 8, 2, 3, 3, 4], 39, 2, :third),
    ([2, 3, 3, 0, 0, 0], 56, 3, :no_degree),
  )

  results = results_for(extras)
  expect results.degree == Degree { class, marks, out_of: 64 }
  expect results.outcomes.count(row => row.score.grade == :resit) == resits
}
