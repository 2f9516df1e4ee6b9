// The exam's papers, from the easiest to the hardest.

pub table Paper | title: Str  | shape_count: Int | study_seconds: Int {
  imp           | "Imp"       | 3                | 5
  gremlin       | "Gremlin"   | 4                | 7
  fiend         | "Fiend"     | 5                | 9
  horror        | "Horror"    | 6                | 12
  duke          | "Duke"      | 7                | 15
  archdemon     | "Archdemon" | 8                | 18
}

pub fn Paper.next(self) -> Paper? { Paper.all.get(Int(self) + 1) }

pub const candidate_count = 100_000

// A candidate's number decides their name, their looks, and their diagram for each paper.
pub type Candidate = Int where 0 <= it < candidate_count
