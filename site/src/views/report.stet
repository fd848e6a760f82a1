// What follows the verdict: the evidence, the manual's tip, and the way to the next wall.
import icons { Icon }
import ../rules/logbook { next_drill }
import ../rules/practice { Practice }
import ../rules/review { Weakness }
import ./actions
import ./findings { Findings }
import ./manual { ManualPage }
import ./progress { Habits }
import ./topics { topic_for }
import ./words { describe_drill }

pub view Report(practice: Practice) {
  live drill = next_drill(practice.logbook)

  <div class="report" id="report" tabindex="-1">
    <div class="stack">
      <Findings practice={practice}/>
      <Habits logbook={practice.logbook}/>
    </div>
    <ManualPage topic={topic_for(@drill)}>
      <footer>
        <p class="up-next">
          <b>"Up next. "</b>{describe_drill(@drill)}{reason_for(@drill, practice)}
        </p>
        <button class="primary" on.click={actions.next_wall()}>
          "Next wall"<Icon name={icons.arrow_right}/>
        </button>
      </footer>
    </ManualPage>
  </div>
}

// A drill needs explaining when it doesn't come from the marks that are on the screen.
fn reason_for(drill: Weakness?, practice: Practice) -> Str {
  if not practice.stage.counts { return " That goes by your first try." }
  weakness = drill else return ""
  latest = practice.logbook.last() else return ""
  if latest.weaknesses.has(weakness) {
    ""
  } else {
    " The habit didn’t show this time, so it’s one more to be sure."
  }
}
