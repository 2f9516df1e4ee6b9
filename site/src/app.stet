import icons { Icon }
import widgets/dialog
import widgets/shortcuts
import widgets/toasts
import widgets/tooltips
import ./chalking
import ./exam
import ./invigilator
import ./registry
import ./sound
import ./views/briefing { Briefing }
import ./views/controls { Controls }
import ./views/finals_bar { FinalsBar }
import ./views/gallery { Gallery }
import ./views/graduation { Graduation }
import ./views/papers { Papers }
import ./views/readings { Readings }
import ./views/report { Report }
import ./views/slate { Slate }
import ./views/speech { Speech }
import ./views/stage { Stage }

// However the page is used, a sitting is only abandoned after a yes.
claim before registry.abandon(_) { dialog.confirm returned true }

// No button can do any of these until the invigilator has found that the diagram isn't secret.
claim before exam.begin_look() { invigilator.put_away_any_secret returned false }
claim before exam.mark_drawing() { invigilator.put_away_any_secret returned false }
claim before exam.toggle_original() { invigilator.put_away_any_secret returned false }
claim before exam.amend() { invigilator.put_away_any_secret returned false }

type Shortcut = undo | cancel

const drawing_shortcuts = [
  shortcuts.Command { id: Shortcut.undo, label: "Undo", keys: "mod+z" },
  shortcuts.Command { id: Shortcut.cancel, label: "Give up this stroke", keys: "escape" },
]

var listener = shortcuts.Listener()

fn hear_key(event: KeyEvent) {
  if exam.phase != :drawing { return }
  match @listener.press(event, drawing_shortcuts) {
    some(:undo) => chalking.undo_last()
    some(:cancel) => chalking.put_down_chalk()
    none => {}
  }
}

view Page() {
  // On a small screen, the button that starts a phase may be far below what there is to see.
  task follow_the_action {
    restart on exam.phase, exam.room

    await next_draw()
    Window.scroll_into_view(if exam.phase is :studying | :drawing { "slate" } else { "stage" })
  }

  // Only the width counts, since a phone's toolbar changes the height as the page is scrolled.
  task find_the_slate_after_turning {
    run while exam.phase is :studying | :drawing

    loop {
      (width, _) = Window.size()
      await Window.wait_for(["resize"])
      if Window.size().0 != width { Window.scroll_into_view("slate") }
    }
  }

  // The phase is a class on the hall, since that holds the toasts and has Stet's notices beside it.
  // Styling those from the desk would take :has(), which restyles the whole page.
  <div class="hall dark is-{exam.phase.name}" on.keydown={hear_key(event)}>
    <header><h1>"Summoning Circle Exam"</h1><Papers/><SoundSwitch/></header>
    <FinalsBar/>
    if exam.room is :graduation(transcript) {
      <Graduation transcript={transcript}/>
    } else {
      <Desk/>
    }
    <Gallery/>
    <dialog.ConfirmDialog/>
    <toasts.ToastList/>
    <tooltips.Tooltips/>
  </div>
}

view Desk() {
  <main class="desk">
    <Stage/>
    <Speech/>
    <Slate/>
    <Controls/>
    <section class="exam-sheet light">
      match exam.phase {
        :waiting | :studying => <Briefing/>
        :drawing => <Readings/>
        :summoned => if exam.verdict is some(verdict) { <Report verdict={verdict}/> }
      }
    </section>
  </main>
}

view SoundSwitch() {
  <button
    class="icon ghost sound"
    aria-label={if sound.is_on { "Mute" } else { "Unmute" }}
    on.click={sound.toggle()}
  >
    <Icon name={if sound.is_on { icons.volume_2 } else { icons.volume_x }}/>
  </button>
}
