// What the browser keeps of the finals, which every tab shares.
import json
import storage
import ./rules/degree { Degree, keep_the_best }
import ./rules/paper { Candidate, Paper }
import ./rules/sitting { Sitting, Step }
import ./rules/transcript { Results, Transcript }

const sitting_key = "sitting"
const transcript_key = "transcript"
const best_key = "best-degree"

// Each has its own slot, so that one which can't be read takes nothing else with it.
live saved_sitting = storage.slot<Sitting?>(sitting_key, none, shows_notice: false)
live saved_transcript = storage.slot<Transcript?>(transcript_key, none)
live saved_best = storage.slot<Degree?>(best_key, none)

pub var cannot_save = false

// A sitting stays here once it's over, so that other tabs can catch up with its last paper.
pub live sitting = @saved_sitting.value
pub live open_sitting = still_open(@sitting)
pub live latest_transcript = @sitting?.transcript() else @saved_transcript.value
pub live best_degree = @saved_best.value

fn still_open(kept: Sitting?) -> Sitting? {
  if kept is some(found) and not found.is_over() { found } else { none }
}

pub fn keeps_secret(candidate: Candidate, paper: Paper) -> Bool {
  @sitting is some(kept) and kept.keeps_secret(candidate, paper)
}

// A tab that has been asleep may have missed what the others saved.
pub fn catch_up() { @saved_sitting.read_again() }

// Does nothing if a sitting is open.
pub fn begin(candidate: Candidate, is_official: Bool) {
  _ = change_sitting(kept => {
    if still_open(kept) is not none { return false }
    kept = Sitting(candidate, is_official)
    true
  })
}

pub fn abandon(candidate: Candidate) {
  _ = change_sitting(kept => {
    if still_open(kept)?.candidate != candidate { return false }
    kept = none
    true
  })
}

pub fn advance(candidate: Candidate, paper: Paper, step: Step) -> Bool {
  change_sitting(kept => edit kept is some(found) and found.advance(candidate, paper, step))
}

// A change counts only once it's saved, or a reload would give a second chance.
fn change_sitting(make_change: fn(edit Sitting?) -> Bool) -> Bool {
  catch_up()
  var changed = copy @sitting
  is_made = make_change(edit changed)
  @cannot_save = is_made and not save(changed)
  is_made and not @cannot_save
}

// Saves a sitting and the records that go with it, or else none of them.
fn save(changed: Sitting?) -> Bool {
  records = records_for(changed)
  old_records = records.map(record => read_record(record.name))
  old_sitting = copy @sitting

  // The sitting is saved last, so that no tab sees a result that then has to be taken back.
  if records.all(write_record) and write_sitting(changed) { return true }

  // The browser has refused one, so they're all put back as they were, the last first.
  if @saved_sitting.has_failed { _ = write_sitting(old_sitting) }
  for record in old_records.reversed() { _ = write_record(record) }
  false
}

// What's stored under one key. It's kept as text, since only the very text that was there is sure
// to fit when it's put back.
data Record { name: Text, text: Text? }

// What has to be saved before this sitting can be, in order.
fn records_for(changed: Sitting?) -> List<Record> {
  var records = List<Record>()

  // A transcript is saved when its sitting ends, or at the latest before another replaces that.
  if (changed?.transcript() else unsaved_transcript()) is some(transcript) {
    records.push(Record { name: transcript_key, text: json.encode(transcript) })
    records.push(Record { name: best_key, text: json.encode(best_after(transcript)) })
  }

  // Putting back "no sitting" takes room too, and a slot that can't do so stops hearing other tabs.
  if read_record(sitting_key).text is none {
    records.push(Record { name: sitting_key, text: "null" })
  }

  records
}

// A finished sitting may be the only copy of its transcript, if an older page saved it.
fn unsaved_transcript() -> Transcript? {
  transcript = try @sitting?.transcript()
  if transcript == @saved_transcript.value { none } else { transcript }
}

fn best_after(transcript: Transcript) -> Degree? {
  degree = Results(transcript).degree
  @saved_best.read_again()
  var best = copy @best_degree
  keep_the_best(edit best, degree, transcript.is_official)
  best
}

fn read_record(name: Str) -> Record { Record { name, text: Storage.get(:local, name) } }
fn write_record(record: Record) -> Bool { Storage.set(:local, record.name, record.text) }

// Every stroke saves the sitting. If that were a record, its slot would have to parse it each time.
fn write_sitting(changed: Sitting?) -> Bool {
  @saved_sitting.change(kept => kept = copy changed)
  not @saved_sitting.has_failed
}
