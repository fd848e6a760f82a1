import ./session
import ./views/controls { Controls }
import ./views/figures { Figures }

view Page() {
  <div class="page light">
    <header>
      <h1>"Doodle Grid Practice"</h1>
    </header>
    <main>
      <Figures practice={session.current}/>
      <Controls practice={session.current}/>
    </main>
  </div>
}
