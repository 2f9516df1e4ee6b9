test "old portraits make way for new ones, but their grades are kept" {
  var yearbook = Yearbook {}
  yearbook.add(Portrait { candidate: 0, paper: :imp, grade: :distinction, features: [] })
  for candidate in 1..=20 {
    yearbook.add(Portrait { candidate, paper: :imp, grade: :resit, features: [:hole] })
  }

  expect yearbook.portraits.size == 18 and yearbook.portraits[0].candidate == 20
  expect yearbook.best_grade(:imp) == :distinction and yearbook.first_paper_to_pass() == :gremlin
}
