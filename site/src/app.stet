import widgets/dialog
import widgets/toasts
import ./exam
import ./views/briefing { Briefing }
import ./views/controls { Controls }
import ./views/gallery { Gallery }
import ./views/papers { Papers }
import ./views/readings { Readings }
import ./views/report { Report }
import ./views/slate { Slate }
import ./views/speech { Speech }
import ./views/stage { Stage }

view Page() {
  <div class="hall dark">
    <header><h1>"Summoning Circle Exam"</h1><Papers/></header>
    <main class="desk" data-phase={exam.phase.name}>
      <Stage/>
      <Speech/>
      <Slate/>
      <Controls/>
      <section class="exam-sheet light">
        match exam.phase {
          :waiting | :studying => <Briefing/>
          :drawing => <Readings/>
          :summoned => if exam.verdict is some(verdict) { <Report verdict={verdict}/> }
        }
      </section>
    </main>
    <Gallery/>
    <dialog.ConfirmDialog/>
    <toasts.ToastList/>
  </div>
}
