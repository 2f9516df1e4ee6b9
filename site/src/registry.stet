// What the browser keeps of the finals, which every tab shares.
import storage
import ./rules/degree { Degree, keep_the_best }
import ./rules/paper { Candidate, Paper }
import ./rules/sitting { Sitting, Step }
import ./rules/transcript { Results, Transcript }

// Each has its own slot, so that one which can't be read takes nothing else with it.
live saved_sitting = storage.slot<Sitting?>("sitting", none, shows_notice: false)
live saved_transcript = storage.slot<Transcript?>("transcript", none)
live saved_best = storage.slot<Degree?>("best-degree", none)

pub var cannot_save = false

// A sitting stays here once it's over, so that other tabs can catch up with its last paper.
pub live sitting = @saved_sitting.value
pub live open_sitting = still_open(@sitting)
pub live latest_transcript = @saved_transcript.value
pub live best_degree = @saved_best.value

fn still_open(kept: Sitting?) -> Sitting? {
  if kept is some(found) and not found.is_over() { found } else { none }
}

pub fn keeps_secret(candidate: Candidate, paper: Paper) -> Bool {
  @sitting is some(kept) and kept.keeps_secret(candidate, paper)
}

// A tab that has been asleep may have missed what the others saved.
pub fn catch_up() { @saved_sitting.read_again() }

// Does nothing if a sitting is open.
pub fn begin(candidate: Candidate, is_official: Bool) {
  _ = change_sitting(kept => {
    if still_open(kept) is not none { return false }
    kept = Sitting(candidate, is_official)
    true
  })
}

pub fn abandon(candidate: Candidate) {
  _ = change_sitting(kept => {
    if still_open(kept)?.candidate != candidate { return false }
    kept = none
    true
  })
}

pub fn advance(candidate: Candidate, paper: Paper, step: Step) -> Bool {
  is_taken =
    change_sitting(kept => edit kept is some(found) and found.advance(candidate, paper, step))
  if is_taken and @sitting?.transcript() is some(transcript) { confer(transcript) }
  is_taken
}

fn confer(take transcript: Transcript) {
  degree = Results(transcript).degree
  @saved_best.change(best => keep_the_best(edit best, degree, transcript.is_official))
  @saved_transcript.set(transcript)
}

// A change that can't be saved is taken back, or a reload would give a second chance.
fn change_sitting(make_change: pure fn(edit Sitting?) -> Bool) -> Bool {
  (was, is_made) = @saved_sitting.change(kept => (copy kept, make_change(edit kept)))
  @cannot_save = is_made and @saved_sitting.has_failed
  if @cannot_save { @saved_sitting.change(kept => kept = copy was) }
  is_made and not @cannot_save
}
