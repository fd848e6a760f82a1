import ./session
import ./views/controls { Controls }
import ./views/figures { Figures }
import ./views/report { Report }
import ./views/verdict { Verdict }

view Page() {
  <div class="page light" id="top">
    <header>
      <h1>"Doodle Grid Practice"</h1>
    </header>
    <main>
      <Figures practice={session.current}/>
      if session.current.stage.is_stepped_back {
        <Verdict practice={session.current}/>
        <Report practice={session.current}/>
      } else {
        <Controls practice={session.current}/>
      }
    </main>
  </div>
}
