import icons { Icon }
import widgets/dialog
import widgets/toasts
import ./exam
import ./sound
import ./views/briefing { Briefing }
import ./views/controls { Controls }
import ./views/gallery { Gallery }
import ./views/papers { Papers }
import ./views/readings { Readings }
import ./views/report { Report }
import ./views/slate { Slate }
import ./views/speech { Speech }
import ./views/stage { Stage }

view Page() {
  // On a small screen, the button that starts a phase may be far below what there is to see.
  task follow_the_action {
    restart on exam.phase

    await next_draw()
    Window.scroll_into_view(if exam.phase is :studying | :drawing { "slate" } else { "stage" })
  }

  <div class="hall dark">
    <header><h1>"Summoning Circle Exam"</h1><Papers/><SoundSwitch/></header>
    <main class="desk" data-phase={exam.phase.name}>
      <Stage/>
      <Speech/>
      <Slate/>
      <Controls/>
      <section class="exam-sheet light">
        match exam.phase {
          :waiting | :studying => <Briefing/>
          :drawing => <Readings/>
          :summoned => if exam.verdict is some(verdict) { <Report verdict={verdict}/> }
        }
      </section>
    </main>
    <Gallery/>
    <dialog.ConfirmDialog/>
    <toasts.ToastList/>
  </div>
}

view SoundSwitch() {
  <button
    class="icon ghost sound"
    aria-label={if sound.is_on { "Mute" } else { "Unmute" }}
    on.click={sound.toggle()}
  >
    <Icon name={if sound.is_on { icons.volume_2 } else { icons.volume_x }}/>
  </button>
}
