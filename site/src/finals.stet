// The ways into and out of the finals, and keeping the desk in step with the saved sitting.
import widgets/dialog
import widgets/toasts
import ./chalking
import ./exam
import ./links
import ./registry
import ./rules/manners { name_of }
import ./rules/paper { Candidate }
import ./rules/sitting { Sitting }
import ./rules/transcript { Results, Transcript }
import ./sound

// In the finals, the desk has just what's saved, unless the browser has refused a stroke.
tested claim exam.room != :finals
  or registry.cannot_save
  or (registry.sitting is some(sitting) and is_laid_out(sitting))

task follow_the_address {
  match links.arrival.onward {
    some(:challenge(candidate)) => await take_up_challenge(candidate)
    some(:sitting) => return_to_sitting()
    some(:transcript) => show_transcript(registry.latest_transcript else return)
    some(:practice(_, _)) | none => {}
  }
}

// However this ends, it leaves another address, so that a reload doesn't start the sitting again.
fn take_up_challenge(candidate: Candidate) {
  while registry.open_sitting?.candidate is some(other) and other != candidate {
    is_agreed = await dialog.confirm(
      "Abandon {name_of(other)}’s finals?",
      detail: "This link is to {name_of(candidate)}’s, and only one sitting can be open.",
      accept: "Abandon them",
      decline: "Keep them",
      is_destructive: true,
    )

    if not is_agreed { return exam.call_next_candidate(exam.paper) }
    registry.abandon(other)
  }

  registry.begin(candidate, false)
  if registry.open_sitting is none {
    exam.call_next_candidate(exam.paper)
  } else {
    return_to_sitting()
  }
}

pub action sit() {
  skip if running

  if not await exam.agrees_to_leave() { return }
  registry.begin(exam.any_candidate(), true)
  if registry.open_sitting is not none { return_to_sitting() }
}

pub action resume() {
  skip if running

  if await exam.agrees_to_leave() { return_to_sitting() }
}

pub action abandon() {
  skip if running

  candidate = registry.open_sitting?.candidate else return
  if await dialog.confirm(
    "Abandon the finals?",
    detail: "There will be no degree. The portraits stay in the yearbook.",
    accept: "Abandon them",
    decline: "Carry on",
    is_destructive: true,
  ) {
    registry.abandon(candidate)
  }
}

pub fn go_on() { _ = registry.advance(exam.candidate, exam.paper, :go_on) }

pub fn graduate() {
  transcript = registry.sitting?.transcript() else return
  show_transcript(transcript)
  sound.fanfare(Results(transcript).degree.class.mood)
}

pub action open_latest_transcript() {
  skip if running

  if await exam.agrees_to_leave() { show_transcript(registry.latest_transcript else return) }
}

pub fn show_transcript(transcript: Transcript) {
  exam.enter(:graduation(transcript), transcript.candidate, exam.paper)
  links.set_address(:transcript)
}

fn return_to_sitting() {
  lay_out(registry.sitting else return)
  links.set_address(:sitting)
}

fn lay_out(sitting: Sitting) {
  exam.enter(:finals, sitting.candidate, sitting.paper())
  match sitting.progress {
    :waiting => {}
    :drawing(strokes) => exam.restore_drawing(strokes)
    :marked => exam.restore_result(sitting.slate())
  }
}

fn is_laid_out(sitting: Sitting) -> Bool {
  is_in_step = match sitting.progress {
    :waiting => exam.phase == :waiting
    :drawing(_) => exam.phase is :studying | :drawing
    :marked => exam.phase == :summoned
  }

  is_in_step
    and (exam.candidate, exam.paper) == (sitting.candidate, sitting.paper())
    and chalking.strokes == sitting.slate()
}

// Whichever tab changed the sitting, this one catches up.
task follow_the_sitting {
  run while exam.room == :finals
  restart on registry.sitting

  if registry.sitting is some(sitting) {
    if not is_laid_out(sitting) { lay_out(sitting) }
  } else {
    exam.call_next_candidate(exam.paper)
    toasts.show("The finals have been abandoned, so this is practice.")
  }
}

// This has to be below the task above, or it would save old strokes over another tab's.
task save_the_strokes {
  run while exam.room == :finals and exam.has_unsaved_work
  restart on chalking.strokes

  _ = registry.advance(exam.candidate, exam.paper, :chalk(chalking.strokes))
}

// Back can bring a page out of the browser's cache just as it was left, diagram and all.
task end_the_look_on_leaving {
  run while exam.room == :finals and exam.phase == :studying

  await Window.wait_for(["pagehide"])
  exam.hide_diagram()
}
