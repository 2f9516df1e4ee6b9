// What's remembered between visits: the latest demons, and the best grade for each paper.
import json { Json }
import ./demon { Feature }
import ./marking { Grade }
import ./paper { Candidate, Paper }
import ./verdict { Verdict }

const most_portraits = 18

pub data Portrait { candidate: Candidate, paper: Paper, grade: Grade, features: List<Feature> }
pub Portrait is Json

pub fn Portrait.new(candidate: Candidate, paper: Paper, verdict: Verdict) -> Portrait {
  // The yearbook is told the grade that the report gave, and the deformities that it listed.
  claim result.candidate == candidate and result.paper == paper
  claim result.grade == verdict.marking.grade()
  claim result.features.size == verdict.notes.size
  claim every i, note in verdict.notes { result.features[i] == note.deformity.feature }

  features = verdict.notes.map(note => note.deformity.feature)
  Portrait { candidate, paper, grade: verdict.marking.grade(), features }
}

pub data Yearbook {
  // The newest is first.
  portraits: List<Portrait> = [],
  passes: List<Paper> = [],
  distinctions: List<Paper> = [],
}

pub Yearbook is Json

pub fn Yearbook.add(edit self, portrait: Portrait) {
  // A grade that has been earned is never lost.
  claim every paper: Paper { Int(@best_grade(paper)) >= Int(old @best_grade(paper)) }
  claim Int(@best_grade(portrait.paper)) >= Int(portrait.grade)

  // Nor is one given that hasn't been earned.
  claim every paper: Paper {
    @best_grade(paper) == old @best_grade(paper)
      or (paper == portrait.paper and @best_grade(paper) == portrait.grade)
  }

  // The only demon that's ever dropped is the oldest of nineteen.
  claim @portraits.size == min(old @portraits.size + 1, 18) and @portraits[0] == portrait
  claim every i in 1..@portraits.size { @portraits[i] == (old @portraits)[i - 1] }

  if portrait.grade == :pass { @passes.push_unique(portrait.paper) }
  if portrait.grade == :distinction { @distinctions.push_unique(portrait.paper) }
  @portraits.insert(0, portrait)
  @portraits.truncate(most_portraits)
}

pub fn Yearbook.best_grade(self, paper: Paper) -> Grade {
  if @distinctions.has(paper) { :distinction } else if @passes.has(paper) { :pass } else { :resit }
}

pub fn Yearbook.first_paper_to_pass(self) -> Paper {
  Paper.all.first_where(paper => @best_grade(paper) == :resit) else :archdemon
}
