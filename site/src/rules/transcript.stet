// What a finished sitting leaves behind. Only the strokes are kept, and they're marked afresh
// whenever they're shown, so a transcript can't disagree with the papers that it reopens.
import json { Json }
import ./chalkwork { Script }
import ./degree { Degree, Score, class_due }
import ./diagram { invent }
import ./drawing { Drawing }
import ./paper { Candidate, Paper }
import ./verdict { Verdict }
import ./yearbook { Portrait }

pub const paper_count = Paper.all.size

pub data Transcript { candidate: Candidate, is_official: Bool, scripts: List<Script> }
  where scripts.size == paper_count

pub Transcript is Json

// One row of a transcript.
pub data Outcome { portrait: Portrait, score: Score }

pub fn Outcome.new(candidate: Candidate, paper: Paper, script: Script) -> Outcome {
  spec verdict = Verdict(Drawing(invent(paper, candidate)), Drawing(script))
  claim result.portrait == Portrait(candidate, paper, verdict)
  claim result.score.marks == verdict.marking.marks()
  claim result.score.out_of == verdict.marking.out_of
  claim result.score.grade == verdict.marking.grade()

  marked = Verdict(Drawing(invent(paper, candidate)), Drawing(script))
  marking = marked.marking
  Outcome {
    portrait: Portrait(candidate, paper, marked),
    score: Score { marks: marking.marks(), out_of: marking.out_of, grade: marking.grade() },
  }
}

// The scripts are for the papers in order, from the first.
pub fn outcomes_of(candidate: Candidate, scripts: [Script]) -> List<Outcome> {
  require scripts.size <= paper_count
  claim result.size == scripts.size
  claim every i, script in scripts { result[i] == Outcome(candidate, Paper.all[i], script) }

  List.filled_by(scripts.size, i => Outcome(candidate, Paper.all[i], scripts[i]))
}

// A transcript once it has been marked.
pub type Results { pub readonly outcomes: List<Outcome>, pub readonly degree: Degree }
  // The degree follows from the six rows, and from nothing else.
  claim @outcomes.size == 6
  claim @degree.marks == @outcomes.sum(row => row.score.marks)
  claim @degree.out_of == @outcomes.sum(row => row.score.out_of)
  claim @degree.class
    == class_due(@degree.marks, @degree.out_of, @outcomes.count(row => row.score.grade == :resit))

pub fn Results.new(transcript: Transcript) -> Results {
  claim result.outcomes == outcomes_of(transcript.candidate, transcript.scripts)

  outcomes = outcomes_of(transcript.candidate, transcript.scripts)
  Results { degree: Degree(outcomes.map(row => row.score)), outcomes }
}
