import ./exam
import ./views/controls { Controls }
import ./views/slate { Slate }

view Page() {
  <div class="hall dark">
    <header><h1>"Summoning Circle Exam"</h1></header>
    <main class="desk" data-phase={exam.phase.name}>
      <Slate/>
      <Controls/>
    </main>
  </div>
}
