// The whole manual, to look things up in while she works. It opens at the current drill's tip.
import widgets/dialog
import widgets/shortcuts
import widgets/tabs
import ../rules/geometry { Direction }
import ../rules/review { Weakness }
import ./commands
import ./manual { ManualPage }
import ./presses
import ./topics { Topic, topic_for }

table tab_label(topic: Topic) -> Str {
  :basics   => "Basics"
  :drift(_) => "Drift"
  :twins    => "Twins"
  :gaps     => "Gaps"
  :strays   => "Strays"
}

pub view ManualDialog(drill: Weakness?, on.close) {
  var topic = topic_for(drill)

  live way = if drill is some(:drift(way)) { way } else { Direction.right }
  live topics: List<Topic> = [:basics, :drift(@way), :twins, :gaps, :strays]

  // A Dialog keeps its presses from the page around it.
  <dialog.Dialog
    class="manual"
    aria-label="The manual"
    on.close={on.close()}
    on.pointerdown={presses.note_press(event)}
  >
    <div class="contents">
      <tabs.Tabs
        id="topics"
        aria-label="Tips"
        items={@topics}
        selected={@topic}
        on.select={@topic = value}
      >
        view label(item) { {tab_label(item)} }
      </tabs.Tabs>
      <button on.click={on.close()}>"Close"</button>
    </div>
    <tabs.Panel id="topics"><ManualPage topic={@topic}/></tabs.Panel>
    <h3>"From the keyboard"</h3>
    <p>
      "Tab to Fig. 2. The arrow keys aim by 5 cm, or by 1 cm with Shift, and Enter makes the mark. "
      "To move a mark, press M until the crosshairs are on it, use the arrows, and let go with Enter."
    </p>
    <shortcuts.Sheet commands={commands.all}/>
    <p>
      "Undoing a Step Back hides the answer and keeps your marks. "
      "You’ve seen the answer by then, so a first try’s result stands, and you go on as a retry."
    </p>
  </dialog.Dialog>
}
