import icons { Icon }
import widgets/dialog
import widgets/shortcuts
import widgets/toasts
import ./recovery
import ./rules/practice { Practice }
import ./save
import ./session
import ./views/commands
import ./views/controls { Controls }
import ./views/figures { Figures }
import ./views/introduction { Introduction }
import ./views/manual_dialog { ManualDialog }
import ./views/patch_figure
import ./views/presses
import ./views/progress { LevelLadder, Logbook }
import ./views/report { Report }
import ./views/save_notices { SaveNotices, StetNotices }
import ./views/verdict { Verdict }
import ./views/wall_figure

claim before session.start_over() { dialog.confirm returned true }

// Apart from that, only a step or the recovery replaces her practice.
claim never uses save.replace except [
  session.start_over,
  session.apply,
  recovery.settle,
  recovery.dismiss,
]

claim never uses save.replace_text except [recovery.settle]

task guard_presses {
  await presses.guard([patch_figure.surface, wall_figure.surface])
}

view Page() {
  var listener = shortcuts.Listener()
  var is_reading_manual = false

  <div
    class="page light"
    id="top"
    on.keydown={if @listener.press(event, commands.all) is some(chosen) { commands.run(chosen) }}
    on.pointerdown={presses.note_press(event)}
    on.pointerup={presses.note_release(event)}
  >
    <header>
      <h1>"Doodle Grid Practice"</h1>
      <StetNotices/>
      if recovery.is_ready { <LevelLadder level={session.current.level}/> }
      <button on.click={@is_reading_manual = true}><Icon name={icons.book_open}/>"Manual"</button>
    </header>
    <main>
      if recovery.is_ready {
        <SaveNotices/>
        <Workspace practice={session.current}/>
      } else {
        <p class="muted opening" role="status">"Opening your practice…"</p>
      }
    </main>
    if @is_reading_manual {
      <ManualDialog drill={session.current.drill} on.close={@is_reading_manual = false}/>
    }
    <dialog.ConfirmDialog/>
    <toasts.ToastList/>
  </div>
}

view Workspace(practice: Practice) {
  <Figures practice={practice}/>
  if practice.stage.is_stepped_back {
    <Verdict practice={practice}/>
    <Report practice={practice}/>
  } else {
    <Controls practice={practice}/>
  }
  if practice.logbook.is_empty() {
    <Introduction/>
  } else {
    <Logbook logbook={practice.shown_logbook()}/>
  }
}
