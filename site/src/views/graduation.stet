// The end of the finals: the demon's speech, and its transcript.
import browser
import ../paint/animation { on_each_frame, spring }
import ../paint/ceremony { paint_bunting, paint_confetti, paint_mortarboard }
import ../paint/chamber { paint_chamber, paint_floor_circle, stand_on_floor }
import ../paint/creature { Creature }
import ../paint/pen { Pen, isolated }
import ../rules/degree { Class }
import ../rules/manners { graduation_speech }
import ../rules/paper { Candidate }
import ../rules/transcript { Results, Transcript }
import ./speech { Bubble }
import ./transcript_sheet { TranscriptSheet }

pub view Graduation(transcript: Transcript) {
  live results = Results(transcript)
  live class = @results.degree.class

  <main class="graduation">
    <canvas
      id="stage"
      width="400"
      height="600"
      role="img"
      aria-label={
        if @class == :no_degree { "A bareheaded demon" } else { "A demon in a mortarboard" }
      }
      on.mount={await animate(element, transcript.candidate, @class)}
    ></canvas>
    <Bubble words={graduation_speech(@class)}/>
    <TranscriptSheet transcript={transcript} results={@results}/>
  </main>
}

fn animate(canvas: HTMLCanvasElement, candidate: Candidate, class: Class) {
  var age = 0.0
  await on_each_frame(canvas, (pen, elapsed, seconds) => {
    age += elapsed
    paint_chamber(pen, seconds)
    paint_floor_circle(pen, [], 1.0, seconds)
    if class != :no_degree { paint_bunting(pen, seconds) }
    paint_confetti(pen, Int(class) * 25, seconds)
    isolated(pen, () => paint_graduand(pen, candidate, class, age, seconds))
  })
}

// No mistakes are listed here, so the demon has no deformities.
fn paint_graduand(pen: Pen, candidate: Candidate, class: Class, age: F64, seconds: F64) {
  stand_on_floor(pen, 1.0, seconds)
  Creature { candidate, deformities: [], grade: class.mood }.paint(pen, seconds, _ => 1.0)
  if class == :no_degree { return }

  // The cap drops from above, and bounces.
  pen.translate(0, (1.0 - spring((age - 0.5) * 0.6)).abs() * -280.0)
  paint_mortarboard(pen, seconds)
}
