// Who is being examined, and how far the exam has got.
import router
import storage
import widgets/dialog
import widgets/toasts
import ./chalking
import ./links
import ./registry
import ./rules/chalkwork { Script }
import ./rules/diagram { invent }
import ./rules/drawing { Drawing }
import ./rules/paper { Candidate, Paper, candidate_count }
import ./rules/telling { Telling }
import ./rules/transcript { Transcript }
import ./rules/verdict { Verdict }
import ./rules/yearbook { Portrait, Yearbook }
import ./sound

// A review is one of a transcript's papers, reopened.
pub type Room = practice | finals | graduation(Transcript) | review(Transcript)

// A verdict lasts only while its demon is there.
type Progress = waiting | studying | drawing | summoned(Telling)

// This is Progress without its telling, so it stays the same from one note to the next.
pub type Phase = waiting | studying | drawing | summoned

const tick = 100ms

// The smoke takes this long to clear, and then the demon begins on its notes.
pub const time_to_arrive = 1400ms

live saved = storage.slot("yearbook", Yearbook {})
var yearbook_before = Yearbook {}

pub var paper = links.arrival.paper else @saved.value.first_paper_to_pass()
pub var candidate = links.arrival.candidate else any_candidate()
pub var room = Room.practice
var progress = Progress.waiting
pub var time_left = 0s

// The number of the note that the player is pointing at.
pub var spotlight: Int? = none
pub var shows_original = false

pub live phase: Phase = match @progress {
  :waiting => :waiting
  :studying => :studying
  :drawing => :drawing
  :summoned(_) => :summoned
}

live telling = if @progress is :summoned(telling) { telling } else { none }
pub live verdict = @telling?.verdict

// These are only what the player has been told so far.
pub live notes = @telling?.notes() else []
pub live grade = @telling?.grade()
pub live is_all_told = @grade is not none
live is_being_told = @phase == :summoned and not @is_all_told

pub live original = Drawing(invent(@paper, @candidate))
pub live spotlit_mistake = @notes.first_where(note => note.number == @spotlight)?.mistake
pub live study_time = 1s * @paper.study_seconds

// Only the finals keep a drawing, so in practice any stroke is unsaved.
pub live has_unsaved_work = @phase == :drawing
  and if @room == :finals {
    chalking.strokes != registry.sitting?.slate()
  } else {
    not chalking.is_blank
  }

// A result is saved at once, but doesn't show in the yearbook until the player has been told.
pub live yearbook = if @is_being_told { @yearbook_before } else { @saved.value }

// The paper to go on to, once this one has been passed.
pub live next_paper = if @grade is some(:pass | :distinction) { @paper.next() } else { none }

// A sitting allows only one hand-in.
pub live can_amend = (@room is :practice | :review(_)) and @grade is some(:resit | :pass)

// Nobody can be holding the chalk while the diagram or the demon is there.
tested claim @phase == :drawing or (chalking.gesture is none and chalking.redoing is none)

pub fn any_candidate() -> Candidate { Random.below(candidate_count) }

pub fn begin_look() {
  @time_left = @study_time
  @progress = :studying
}

pub fn hide_diagram() { @progress = :drawing }

// The clock stops while the tab is hidden, since nobody can be studying then.
task count_down {
  run while @phase == :studying

  while @time_left > 0s {
    await sleep(tick)
    if Window.is_visible() { @time_left -= tick }
  }

  hide_diagram()
}

task guard_the_drawing {
  run while @has_unsaved_work

  await router.ask_before_leaving("Abandon this drawing?")
}

pub fn agrees_to_leave() -> Bool {
  not @has_unsaved_work
    or await dialog.confirm("Abandon this drawing?", accept: "Abandon it", decline: "Keep drawing")
}

pub fn mark_drawing() {
  chalking.put_down_chalk()
  outcome = Verdict(@original, chalking.drawing)
  portrait = Portrait(@candidate, @paper, outcome)
  @yearbook_before = @saved.value
  @saved.change(it => it.add(portrait))
  @progress = :summoned(Telling(outcome))
  sound.arrival()
}

task break_the_news {
  run while @is_being_told

  outcome = copy @verdict else return
  await sleep(time_to_arrive)
  for _ in outcome.notes {
    tell_more()
    sound.sprout()
    await sleep(min(600ms, 3s / outcome.notes.size))
  }

  tell_more()
  sound.fanfare(outcome.marking.grade())
}

fn tell_more() {
  if edit @progress is :summoned(telling) { telling.tell_more() }
}

pub fn shine_on(number: Int?) { @spotlight = number }

pub fn toggle_original() { @shows_original = not @shows_original }

// Amending is always practice, so a paper that was reopened leaves its transcript as it is.
pub fn amend() {
  if not @can_amend { return }
  if @room != :practice {
    toasts.show("This is practice, so your transcript stays as it is.")
  }

  handed_in = copy chalking.strokes
  practice(@candidate, @paper)
  restore_drawing(handed_in)
}

pub fn call_next_candidate(chosen: Paper) { practice(any_candidate(), chosen) }

fn practice(candidate: Candidate, paper: Paper) {
  enter(:practice, candidate, paper)
  links.set_address(:practice(paper, candidate))
}

pub fn enter(room: Room, candidate: Candidate, paper: Paper) {
  clear_desk()
  (@room, @candidate, @paper) = (room, candidate, paper)
}

pub fn restore_drawing(strokes: Script) {
  tested claim chalking.strokes == strokes and not chalking.can_undo

  chalking.start_from(strokes)
  @progress = :drawing
}

// Shows a paper that was handed in earlier, all at once, and adds nothing to the yearbook.
pub fn restore_result(strokes: Script) {
  chalking.start_from(strokes)
  @progress = :summoned(Telling.all_at_once(Verdict(@original, chalking.drawing)))
}

pub fn clear_desk() {
  chalking.start_from([])
  @progress = :waiting
  @spotlight = none
  @shows_original = false
}
