// One candidate's way through the six papers. It only ever moves forward.
import json { Json }
import ./chalkwork { Script }
import ./diagram { invent, is_same_picture }
import ./paper { Candidate, Paper }
import ./stroke { Stroke }
import ./transcript { Transcript, paper_count }

// How far the present paper has got. A look is spent once it begins, so there's no case for
// studying.
pub type Progress = waiting | drawing(Script) | marked

pub type Step = look | chalk(Script) | hand_in(Script) | go_on

pub type Sitting {
  pub readonly candidate: Candidate,
  pub readonly is_official: Bool,
  // What has been handed in, in the order of the papers.
  pub readonly scripts: List<Script>,
  pub readonly progress: Progress,
}
  claim if @progress == :marked { 1 <= @scripts.size <= 6 } else { @scripts.size < 6 }
  // Nothing gives a look back, or changes what has been handed in.
  claim every method { carries_on(old self, self) }

pub Sitting is Json

pub fn Sitting.new(candidate: Candidate, is_official: Bool) -> Sitting {
  claim result.candidate == candidate and result.is_official == is_official
  claim result.scripts.is_empty() and result.progress == :waiting

  Sitting { candidate, is_official, scripts: [], progress: :waiting }
}

pub fn Sitting.paper(self) -> Paper {
  Paper.all[if @progress == :marked { @scripts.size - 1 } else { @scripts.size }]
}

// The strokes that belong on the slate.
pub fn Sitting.slate(self) -> Script {
  match @progress {
    :waiting => []
    :drawing(strokes) => strokes
    :marked => @scripts[@scripts.size - 1]
  }
}

pub fn Sitting.is_over(self) -> Bool { @scripts.size == paper_count }

// The tab that asks may be out of date, so it says which paper it means. Returns false if the step
// is refused.
pub fn Sitting.advance(edit self, candidate: Candidate, paper: Paper, step: Step) -> Bool {
  spec was = old self
  spec is_its_turn = candidate == was.candidate and Int(paper) == was.scripts.size
  claim result == match step {
    :look => is_its_turn and was.progress == :waiting
    :chalk(_) | :hand_in(_) => is_its_turn and was.progress is :drawing(_)
    :go_on => candidate == was.candidate
      and Int(paper) + 1 == was.scripts.size
      and paper != :archdemon
      and was.progress == :marked
  }

  claim if not result { identical(self, was) }
  claim if result {
    match step {
      :look => @scripts == was.scripts and @progress == :drawing([])
      :chalk(strokes) => @scripts == was.scripts and @progress == :drawing(strokes)
      :hand_in(strokes) => @scripts == was.scripts + [strokes] and @progress == :marked
      :go_on => @scripts == was.scripts and @progress == :waiting
    }
  }

  // No paper gets a second look, or a second hand-in.
  claim if result and step == :look { not was.has_shown(paper) and @has_shown(paper) }
  claim if result and step is :hand_in(_) { not was.has_marked(paper) and @has_marked(paper) }

  if candidate != @candidate or paper != @paper() { return false }
  match step {
    :look if @progress == :waiting => @progress = :drawing([])
    :chalk(strokes) if @progress is :drawing(_) => @progress = :drawing(strokes)
    :hand_in(strokes) if @progress is :drawing(_) => {
      @scripts.push(strokes)
      @progress = :marked
    }
    :go_on if @progress == :marked and not @is_over() => @progress = :waiting
    else => return false
  }

  true
}

// Whether this diagram is one that the sitting has yet to mark. Two candidates can have the same
// one, such as 1 and 65841 on the first paper.
pub fn Sitting.keeps_secret(self, candidate: Candidate, paper: Paper) -> Bool {
  spec shown = invent(paper, candidate)
  spec due = invent(paper, @candidate)
  claim result == (not @has_marked(paper) and is_same_picture(shown, due))

  // A player can't see which stroke came first, or from which end it was drawn.
  claim if not @has_marked(paper) and retraces(shown, due) and retraces(due, shown) { result }

  Int(paper) >= @scripts.size
    and is_same_picture(invent(paper, candidate), invent(paper, @candidate))
}

pub fn Sitting.transcript(self) -> Transcript? {
  claim (result is none) == not @has_marked(:archdemon)
  claim if result is some(kept) {
    kept.candidate == @candidate and kept.is_official == @is_official and kept.scripts == @scripts
  }

  if not @is_over() { return none }
  Transcript { candidate: @candidate, is_official: @is_official, scripts: @scripts }
}

// Saving loses nothing, so a drawing that comes back is marked just as it was.
pub proof fn reads_back(sitting: Sitting, transcript: Transcript) {
  claim json.try_decode<Sitting>(json.encode(sitting)) == sitting
  claim json.try_decode<Transcript>(json.encode(transcript)) == transcript
}

spec fn Sitting.has_marked(self, paper: Paper) -> Bool { Int(paper) < @scripts.size }

spec fn Sitting.has_shown(self, paper: Paper) -> Bool {
  @has_marked(paper) or (Int(paper) == @scripts.size and @progress is :drawing(_))
}

spec fn retraces(copied: [Stroke], original: [Stroke]) -> Bool {
  every stroke in copied {
    any other in original {
      every spot in stroke { other.has(spot) }
    }
  }
}

spec fn carries_on(was: Sitting, now: Sitting) -> Bool {
  now.candidate == was.candidate
    and now.is_official == was.is_official
    and (every paper: Paper {
      if was.has_shown(paper) { now.has_shown(paper) }
    })
    and (every i, script in was.scripts { now.scripts.get(i) == script })
}
