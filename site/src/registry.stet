// What the browser keeps of the finals, which every tab shares.
import json
import storage
import ./rules/degree { Degree, keep_the_best }
import ./rules/paper { Candidate, Paper }
import ./rules/sitting { Sitting, Step }
import ./rules/transcript { Results, Transcript }

const sitting_key = "sitting"
const transcript_key = "transcript"
const best_key = "best-degree"

// Each has its own slot, so that one which can't be read takes nothing else with it.
live saved_sitting = storage.slot<Sitting?>(sitting_key, none, shows_notice: false)
live saved_transcript = storage.slot<Transcript?>(transcript_key, none)
live saved_best = storage.slot<Degree?>(best_key, none)

pub var cannot_save = false

// A sitting stays here once it's over, so that other tabs can catch up with its last paper.
pub live sitting = @saved_sitting.value
pub live open_sitting = still_open(@sitting)
pub live latest_transcript = @sitting?.transcript() else @saved_transcript.value
pub live best_degree = @saved_best.value

fn still_open(kept: Sitting?) -> Sitting? {
  if kept is some(found) and not found.is_over() { found } else { none }
}

pub fn keeps_secret(candidate: Candidate, paper: Paper) -> Bool {
  @sitting is some(kept) and kept.keeps_secret(candidate, paper)
}

// A tab that has been asleep may have missed what the others saved.
pub fn catch_up() { @saved_sitting.read_again() }

// Does nothing if a sitting is open.
pub fn begin(candidate: Candidate, is_official: Bool) {
  // A finished sitting may be the only copy of its transcript, if an older page saved it.
  catch_up()
  if @sitting?.transcript() is some(last) and last != @saved_transcript.value {
    if not confer(last, () => true) { return }
  }

  // A slot with no room to take a change back would stop hearing of other tabs' sittings.
  if Storage.get(:local, sitting_key) is none and not save_with(sitting_key, "null", () => true) {
    return
  }

  _ = change_sitting(kept => {
    if still_open(kept) is not none { return false }
    kept = Sitting(candidate, is_official)
    true
  })
}

pub fn abandon(candidate: Candidate) {
  _ = change_sitting(kept => {
    if still_open(kept)?.candidate != candidate { return false }
    kept = none
    true
  })
}

pub fn advance(candidate: Candidate, paper: Paper, step: Step) -> Bool {
  // The sitting is saved last, so that no tab sees a result that then has to be taken back.
  if transcript_after(candidate, paper, step) is some(transcript) {
    confer(transcript, () => take_step(candidate, paper, step))
  } else {
    take_step(candidate, paper, step)
  }
}

// The transcript that there would be, if this step would end the sitting.
fn transcript_after(candidate: Candidate, paper: Paper, step: Step) -> Transcript? {
  if step is not :hand_in(_) { return none }
  catch_up()
  var trial = copy try @sitting
  if trial.advance(candidate, paper, step) { trial.transcript() } else { none }
}

fn take_step(candidate: Candidate, paper: Paper, step: Step) -> Bool {
  change_sitting(kept => edit kept is some(found) and found.advance(candidate, paper, step))
}

// Saves the transcript, any new best degree and then the rest, or else none of them.
fn confer(transcript: Transcript, save_the_rest: fn() -> Bool) -> Bool {
  degree = Results(transcript).degree
  @saved_best.read_again()
  var best = copy @saved_best.value
  keep_the_best(edit best, degree, transcript.is_official)
  save_with(
    transcript_key,
    json.encode(transcript),
    () => save_with(best_key, json.encode(best), save_the_rest),
  )
}

// This goes round the slot, which couldn't put back exactly what was there. Only that is sure to
// fit.
fn save_with(key: Str, text: Str, save_the_rest: fn() -> Bool) -> Bool {
  was = Storage.get(:local, key)
  @cannot_save = not Storage.set(:local, key, text)
  if @cannot_save { return false }
  if save_the_rest() { return true }
  _ = Storage.set(:local, key, was)
  false
}

// A change that can't be saved is taken back, or a reload would give a second chance.
fn change_sitting(make_change: pure fn(edit Sitting?) -> Bool) -> Bool {
  (was, is_made) = @saved_sitting.change(kept => (copy kept, make_change(edit kept)))
  @cannot_save = is_made and @saved_sitting.has_failed
  if @cannot_save { @saved_sitting.change(kept => kept = copy was) }
  is_made and not @cannot_save
}
