import widgets/dialog
import widgets/shortcuts
import widgets/toasts
import ./session
import ./views/commands
import ./views/controls { Controls }
import ./views/figures { Figures }
import ./views/introduction { Introduction }
import ./views/progress { LevelLadder, Logbook }
import ./views/report { Report }
import ./views/verdict { Verdict }

claim before session.start_over() { dialog.confirm returned true }

view Page() {
  var listener = shortcuts.Listener()

  <div
    class="page light"
    id="top"
    on.keydown={if @listener.press(event, commands.all) is some(chosen) { commands.run(chosen) }}
  >
    <header>
      <h1>"Doodle Grid Practice"</h1>
      <LevelLadder level={session.current.level}/>
    </header>
    <main>
      <Figures practice={session.current}/>
      if session.current.stage.is_stepped_back {
        <Verdict practice={session.current}/>
        <Report practice={session.current}/>
      } else {
        <Controls practice={session.current}/>
      }
      if session.current.logbook.is_empty() {
        <Introduction/>
      } else {
        <Logbook logbook={session.current.logbook}/>
      }
    </main>
    <dialog.ConfirmDialog/>
    <toasts.ToastList/>
  </div>
}
