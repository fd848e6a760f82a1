import ./rules/close_up { close_up_of }
import ./session
import ./views/patch_figure { PatchFigure }
import ./views/wall_figure { WallFigure }

view Page() {
  <div class="page light">
    <header>
      <h1>"Doodle Grid Practice"</h1>
    </header>
    <main>
      <div class="figures">
        <figure>
          <figcaption>
            <b>"Fig. 1"</b>" The whole wall, 6 m by 4 m, with the sketch laid over it"
          </figcaption>
          <WallFigure practice={session.current}/>
        </figure>
        <figure>
          <figcaption><b>"Fig. 2"</b>" The patch within your reach, 1.6 m square"</figcaption>
          <PatchFigure seen={close_up_of(session.current)}/>
        </figure>
      </div>
    </main>
  </div>
}
