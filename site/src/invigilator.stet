// Keeps a diagram off the desk while the open sitting has yet to mark it, except in that sitting.
//
// A button that shows the desk's diagram, or marks a drawing against it, belongs in this file. It
// has to call `put_away_any_secret` first, and do nothing more if that returns true.
import widgets/toasts
import ./chalking
import ./exam
import ./finals
import ./registry
import ./rules/paper { Paper }
import ./rules/sitting { Step }
import ./rules/transcript { Transcript }

live is_secret =
  (exam.room is :practice | :review(_)) and registry.keeps_secret(exam.candidate, exam.paper)

tested claim not @is_secret

// Returns true if the desk had a secret diagram, which is now gone.
pub fn put_away_any_secret() -> Bool {
  // A tab that has been asleep may have missed the start of a sitting.
  registry.catch_up()
  if not @is_secret { return false }

  if exam.room is :review(transcript) {
    finals.show_transcript(transcript)
    toasts.show(
      "That diagram is still to be marked in your open finals, so it can’t be reopened yet."
    )
  } else {
    while @is_secret { exam.call_next_candidate(exam.paper) }
    toasts.show(
      "That diagram is still to be marked in your finals, so here’s another candidate to practice on.",
      duration: 10s,
    )
  }

  true
}

// A link can lead to a secret diagram, and so can a sitting that begins in another tab. This puts
// it away before it's drawn.
task keep_watch {
  run while @is_secret

  _ = put_away_any_secret()
}

pub fn show_diagram() {
  if put_away_any_secret() { return }
  if spend(:look) { exam.begin_look() }
}

pub fn try_again() {
  exam.clear_desk()
  show_diagram()
}

pub fn hand_in() {
  if exam.phase != :drawing or chalking.is_blank { return }
  if put_away_any_secret() { return }
  if spend(:hand_in(chalking.strokes)) { exam.mark_drawing() }
}

pub fn toggle_original() {
  if put_away_any_secret() { return }
  exam.toggle_original()
}

pub fn amend() {
  if put_away_any_secret() { return }
  exam.amend()
}

pub fn reopen(transcript: Transcript, paper: Paper) {
  exam.enter(:review(transcript), transcript.candidate, paper)
  if put_away_any_secret() { return }
  exam.restore_result(transcript.scripts[Int(paper)])
}

// Uses up the sitting's one look or hand-in, and returns false if that's refused. Practice has as
// many as it likes.
fn spend(step: Step) -> Bool {
  exam.room != :finals or registry.advance(exam.candidate, exam.paper, step)
}
