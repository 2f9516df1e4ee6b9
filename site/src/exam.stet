// Who is being examined, and how far the exam has got.
import router
import ./rules/diagram { invent }
import ./rules/drawing { Drawing }
import ./rules/paper { Candidate, Paper, candidate_count }

pub type Phase = waiting | studying | drawing

const tick = 100ms

pub var paper = Paper.from_name(router.query("paper") else "") else Paper.imp
pub var candidate = linked_candidate() else any_candidate()
pub var phase = Phase.waiting
pub var time_left = 0s

pub live original = Drawing(invent(@paper, @candidate))
pub live study_time = 1s * @paper.study_seconds

fn linked_candidate() -> Candidate? { Candidate.of(try (try router.query("candidate")).to_int()) }
fn any_candidate() -> Candidate { Random.below(candidate_count) }

pub fn show_diagram() {
  @time_left = @study_time
  @phase = :studying
}

pub fn hide_diagram() { @phase = :drawing }

// The clock stops while the tab is hidden, since nobody can be studying then.
task count_down {
  run while @phase == :studying

  while @time_left > 0s {
    await sleep(tick)
    if Window.is_visible() { @time_left -= tick }
  }

  hide_diagram()
}
