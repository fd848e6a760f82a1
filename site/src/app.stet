import ./session
import ./views/controls { Controls }
import ./views/figures { Figures }
import ./views/findings { Findings }
import ./views/verdict { Verdict }

view Page() {
  <div class="page light">
    <header>
      <h1>"Doodle Grid Practice"</h1>
    </header>
    <main>
      <Figures practice={session.current}/>
      if session.current.stage.is_stepped_back {
        <Verdict practice={session.current}/>
        <div class="report">
          <Findings practice={session.current}/>
        </div>
      } else {
        <Controls practice={session.current}/>
      }
    </main>
  </div>
}
